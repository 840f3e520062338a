// A heap that keeps freed blocks recoverable until their bytes are really needed.

pub module
