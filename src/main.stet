// relay --listen HOST:PORT --study FILE
//
// A chat relay that puts scripted questions into consenting volunteers' conversations. RESEARCHERS
// holds the researchers' tokens, and DATA names the folder that everything is saved in.
import cli
import net
import settings
import system
import tasks
import server/config
import server/listener
import server/saved_state
import ./connections { Connections, Register }
import ./outages { Monitor, Outages }
import ./sign_in
import ./startup
import ./state { database }
import ./study { Study }
import ./timer
import ./volunteer

// Nobody can agree or leave on a volunteer's behalf.
claim never uses state.State.agree except [volunteer.ask_for_consent]
claim never uses state.State.leave except [volunteer.wait_for_partner]

data Options is cli.Cli {
  listen: net.Address,  // where volunteers and researchers connect
  study: cli.File,      // the study's design, in JSON
}

fn serve(address: net.Address, researchers: config.Tokens) {
  has_listened = listener.serve(
    address.host,
    address.port,
    sign_in.options,
    port => Console.line("listening on {address.line_with_port(port)}"),
    connection => sign_in.handle_connection(edit connection, researchers),
    sign_in.send_goodbye,
    background: timer.run,
  )
  if not has_listened { tasks.quit(1) }
}

// The exit code is 2 for a bad setting, 3 if the data is in use, 4 if it's damaged, and 1 for any
// other failure.
fn main() {
  system.private_file_modes()  // so that this machine's other users can't read the conversations
  options = cli.read<Options>("relay")
  researchers = config.tokens_from_env("RESEARCHERS")

  // allow(mass-assignment): the researcher writes this file, and is meant to set every field
  study = settings.json_file<Study>(options.study.path())
  with saved_state.Store = database.open() {
    startup.adopt(study)
    database.upkeep().run(() => {
      with Outages = Monitor(), Connections = Register() { serve(options.listen, researchers) }
    })
  }
}
