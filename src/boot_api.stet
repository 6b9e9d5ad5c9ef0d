// The JSON routes that machines call. None of them names a machine: the key says which it is.
import json { Json }
import server/db { Tx }
import server/http { Created, SignedIn }
import server/verbs { Verbs }
import ./access
import ./fleet
import ./policy { Device }

pub fn add_routes(edit router: http.Router<Text>) {
  router.with(http.Options { caller_kinds: ["device"] }, group => {
    group.change("POST /boots", start_boot)
  })
}

pub fn has_path(path: Str) -> Bool { path == "/boots" or path.starts_with("/boots/") }

type Present = List<Device> where it.size <= 1_000, "can have at most 1,000 devices"

data BootRequest is Json { present: Present }
data BootReply is Json { id: Int, order: List<Device> }

fn start_boot(caller: SignedIn<Text>, edit tx: Tx, request: BootRequest) -> Created<BootReply> {
  machine = access.own_machine(edit tx, caller)
  (id, order) = fleet.start_boot(edit tx, machine, request.present)
  Created(BootReply { id, order })
}
