о\еF∆ще~ЂЊ`N®ТЏј6СйТXƒ¬ьvГЙQ=Нѓ