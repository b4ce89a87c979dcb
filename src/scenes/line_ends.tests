// Callers may end their lines with LF or CR LF.
import server/scenarios { write_bytes }
import ../samples { slot }
import ./helpers/shop { with_server }

with scenarios

// Sends lines that each have this ending, and returns every byte that arrives.
fn send_ending_in(ending: Str, connection: Str, lines: Str) -> Text {
  write_bytes(connection, "{lines}\n".replace("\n", ending), 2s).bytes().utf8_lossy()
}

const slot_run = """
  JOB 1 slot from=1 preamble=6 lines=12
  LINE 1 G17 G40 G80 G94
  LINE 2 G91 G28 Z0.
  LINE 3 M5
  LINE 4 G98 M9
  LINE 5 G0 G49 G54 G90
  LINE 6 F0. S0
  LINE 7 G21 T1 M6
  LINE 8 G0 X0. Y0. Z5. S900 M3
  LINE 9 G1 Z-1. F100.
  LINE 10 X40.
  LINE 11 G0 Z5.
  LINE 12 M30
  """

test "either ending gets the same replies and the same run, and neither counts in a line's size" {
  with_server(() => {
    ending = each("\n", "\r\n")
    for (connection, lines, reply) in [
      ("bo", "OPERATOR ann-0123456789abcdef", "OK ann"),
      ("bo", "UPLOAD slot 5mm\n{slot}\nEND", "OK 6"),
      ("bo", "QUEUE slot mill", "OK 1"),
      ("mill", "MACHINE mill-0123456789abcdef 1000", "OK mill"),
      ("mill", "READY 1", slot_run),
      ("mill", "RECEIVED 12\nEXECUTED 12", "DONE 1"),
      ("bo", "UPLOAD remark 5mm\n({"a".repeat(1_022)})\nM30\nEND", "OK 2"),
    ] {
      expect send_ending_in(ending, connection, lines) == "{reply}\n"
    }
  })
}
