.hand-over { outline: 0 }
