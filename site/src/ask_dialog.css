.asking { width: 44rem }
