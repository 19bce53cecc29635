// A page test can't choose a keyboard's layout. This is what a Dvorak one sends for C.
expect key_for(KeyEvent { key: "c", code: "KeyI" }) == :comb
