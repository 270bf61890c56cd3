.press-guard { position: fixed; z-index: 100 }
