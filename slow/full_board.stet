// The largest change that the server's limits allow. Filling the board takes over a minute. Like
// the scripts in test/, it needs an empty folder and the variables PROGRAM, PORT and URL.
import ../test/run

fn main() { run.push_whole_board(5_000) }
