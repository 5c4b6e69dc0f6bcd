"9cØ÷ašRµ‚Nrˆ’$Tú¸6•lßoÍhg’WÀ¢@æ