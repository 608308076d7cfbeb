// The failure of every module that reads one of the command line's options.

// The reason names the option.
pub data BadOption { reason: Text }
