// The exit codes. The runtime adds 101 for a panic, and 141 if the grades' reader has gone.

pub const success: u8 = 0
pub const mistake_in_input: u8 = 1
pub const unreadable_file: u8 = 2  // cli.report gives the same code for a wrong command line.
pub const lost_output: u8 = 3
