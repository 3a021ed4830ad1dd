
1698815588 15638 23 2 4227
