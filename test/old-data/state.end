
2125626799 15233 35 2 4282
