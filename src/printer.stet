// Sends a file of slips to the default printer.
import exec { any_argument }

const print_timeout = 10s

pub data NotPrinted { message: Text }

pub fn print(file: Path) {
  saved = "The slips are in {file.display()}"
  result = exec.run("lp -- {any_argument(file)}", timeout: print_timeout) catch e {
    fail NotPrinted { message: "Not printed. {saved}. {e}" }
  }

  if result.status is not :exited(0) {
    fail NotPrinted { message: "Not printed, as lp failed. {saved}" }
  }
}
