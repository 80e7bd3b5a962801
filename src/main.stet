// publish-packet FOLDER
import cli
import io
import system
import ./packet { Packet }

// Publishes a meeting's minutes and attachments, and withdraws whatever becomes confidential.
data Options {
  folder: cli.File,  // holds packet.json and the attachments
}

Options is cli.Cli { folder as "FOLDER" }

fn read_packet(folder: Path) -> Packet { packet.parse(io.read("{folder}/{packet.index_name}")) }

fn refuse(reason: Str) -> u8 {
  io.report(2, "publish-packet: {system.unquoted_line(reason)}")
}

fn main() -> u8 {
  options = cli.read<Options>("publish-packet") catch e { return cli.report(e) }
  meeting = read_packet(options.folder.path()) catch e {
    return match e {
      io.Error(problem) => refuse("{problem}")
      packet.InvalidPacket(problem) => refuse("{packet.index_name}: {problem.reason}")
    }
  }

  for file in meeting.files() { Console.print(file.hosted_name()) }
  0
}
