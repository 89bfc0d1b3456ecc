// The notices that answer Undo, Keep and Remove.
