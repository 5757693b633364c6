// The files in a case's folder. No other module touches the disk.
import io
import ./claims { Application }
import ./claims_file

pub data Trouble { message: Text }

pub fn load(folder: Path) -> Application {
  text = io.read_text("{folder}/claims.txt") catch e { fail Trouble { message: e.unquoted() } }
  claims_file.parse(text) catch e {
    fail Trouble { message: "claims.txt, line {e.line}: {e.problem.message}" }
  }
}
