// The JSON routes that machines call. None of them names a machine: the key says which it is.
// Each handler takes its body twice, and `read_json` says why.
import json { Json }
import server/db { Tx }
import server/http { Body, Created, Later }
import server/verbs { Verbs }
import ./access { KeyHolder }
import ./boot_bodies { BootRequest, Report, read_json }
import ./fleet
import ./plan { Answer }
import ./policy { Device }
import ./presence { Presence }

// An ignored name or a report's detail can be far longer than what's kept of it.
const options = http.Options { caller_kinds: ["device"], max_body: 4 << 20, cpu: 1s }

pub fn add_routes(edit router: http.Router<Text>) {
  router.with(options, group => {
    group.change("POST /boots", start_boot)
    group.change("POST /boots/resume", resume_boot)
    group.change("PUT /boots/:id/report", report)
  })
}

pub fn has_path(path: Str) -> Bool { path == "/boots" or path.starts_with("/boots/") }

data BootReply { id: Int, order: List<Device>, override: HandedOut? }
BootReply is Json { writes_null = true }

// `applied` is false if the device wasn't present, and so isn't at the head of the order.
data HandedOut { device: Device, applied: Bool }

fn start_boot(
  caller: KeyHolder,
  edit tx: Tx,
  body: Body,
  typed: Later<BootRequest>,
) -> Created<BootReply> {
  // The reply is the answer to one boot, for the devices that the machine sent.
  claim fleet.start_boot.calls.size <= 1
  claim if succeeds {
    any fleet.start_boot(_, _, presence) returned boot {
      tells(result.value, boot.0, boot.1) and any read_json<BootRequest>(sent, _) returned request {
        sent.bytes == body.bytes and presence == Presence.of(request.names())
      }
    }
  }

  request = read_json(body, typed)
  machine = access.own_machine(edit tx, caller)
  (id, answer) = fleet.start_boot(edit tx, machine, Presence.of(request.names()))
  override =
    answer.override.map(taken => HandedOut { device: taken.device, applied: answer.is_applied })
  Created(BootReply { id, order: answer.order, override })
}

spec fn tells(reply: BootReply, id: Int, answer: Answer) -> Bool {
  reply.id == id and reply.order == answer.order and match (reply.override, answer.override) {
    (some(told), some(taken)) => told.device == taken.device and told.applied == answer.is_applied
    (none, none) => true
    else => false
  }
}

fn resume_boot(caller: KeyHolder, edit tx: Tx, body: Body, typed: Later<BootRequest>) -> BootReply {
  // Answered or refused, it leaves the history and any pending override alone.
  claim never uses db.Db.write

  // The reply is a boot that can go on with the devices that the machine sent, and has no override.
  claim if succeeds { result.override is none }
  claim if succeeds {
    any fleet.resume_boot(_, _, present) returned boot {
      result.id == boot.id
        and result.order == boot.boot_order
        and any read_json<BootRequest>(sent, _) returned request {
          sent.bytes == body.bytes and present == Presence.of(request.names()).devices
        }
    }
  }

  request = read_json(body, typed)
  machine = access.own_machine(edit tx, caller)
  boot = fleet.resume_boot(edit tx, machine, Presence.of(request.names()).devices)
  BootReply { id: boot.id, order: boot.boot_order, override: none }
}

fn report(caller: KeyHolder, edit tx: Tx, id: Int, body: Body, typed: Later<Report>) {
  sent = read_json(body, typed)
  machine = access.own_machine(edit tx, caller)
  fleet.report(edit tx, machine, id, sent.outcome, sent.kept_detail())
}
