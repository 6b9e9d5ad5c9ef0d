// The statements about rounds.
//
// A round is changed at read committed. A serializable transaction would start over each time that
// one of its machines booted, and with 1,000 of them it might never finish. So a check here is only
// good while its lock is held, and `change_plans` has the last word on what's pending.
part of fleet

pub fn machine_names(edit tx: Tx, _: Technician) -> List<Text> {
  tx.all<Text>("select name from {Machines.rows()}")
}

pub data Round is Row {
  id: Int,
  name: Text,
  device: Device,
  started_by: Text,  // a technician's name
  started_at: Moment,
  retries: Int,
}

fn all_rounds() -> sql.Rows<Round> {
  """
    select round.id, round.name, device, starter.name as started_by, started_at, retries
    from {Rounds.rows()}
    join {members_sql.member_names()} starter on starter.id = round.started_by
    """
}

// Newest first.
pub fn list_rounds(edit tx: Tx, _: Technician, wanted: PageRequest) -> Page<Round> {
  tx.page<Round>(all_rounds(), "id desc", wanted)
}

// Fails with 404 if there's no such round.
pub fn find_round(edit tx: Tx, _: Technician, name: RoundName) -> Round {
  tx.one<Round>("select * from {all_rounds()} one where name = {name}")
    else fail error.not_found("No round has that name.")
}

data OverrideRound is Row { override_id: Int, name: Text }

// The round of each override that has one, even if a retry has followed it.
fn override_rounds() -> sql.Rows<OverrideRound> {
  "select override_id, name from {RoundOverrides.rows()} join {Rounds.rows()} on round.id = round_id"
}

// Whether a statement locks the boots that it reads. With `for_share`, it waits for a report of
// one that's being saved, and any later report waits until the transaction ends.
type BootLock = unlocked | for_share

fn BootLock.clause(self) -> sql.Fragment<BootLock> {
  match self {
    :unlocked => ""
    :for_share => "for share"
  }
}

// The `limit` makes Postgres look up each boot by its override. It might answer a plain join by
// reading the whole history.
fn all_members(lock: BootLock = :unlocked) -> sql.Rows<Member> {
  """
    select round_id, own.machine_id, machine.name, own.override_id,
      pending_override.id is not distinct from own.override_id as is_pending,
      pending_override.id is not null as has_pending,
      taken.is_override_applied as is_applied, taken.outcome, taken.asked_at as handed_out_at, taken.detail
    from {RoundOverrides.rows()} own
    join {Machines.rows()} on machine.id = own.machine_id
    left join {PendingOverrides.rows()} on pending_override.machine_id = own.machine_id
    left join lateral (
      select * from {Boots.rows()} where boot.override_id = own.override_id limit 1 {lock.clause()}
    ) taken on true
    where own.is_latest
    """
}

// By state, and then by name.
pub fn round_members(edit tx: Tx, _: Technician, found: Round) -> List<Member> {
  read_members(edit tx, found, :unlocked)
    .sorted_by(member => (Int(member.progress.state()), member.name[..]))
}

// `lock` is only for the boots that took the round's own overrides.
fn read_members(edit tx: Tx, found: Round, lock: BootLock) -> List<Member> {
  members = tx.all<Member>("select * from {all_members(lock)} one where round_id = {found.id}")
  with_done(edit tx, found, members, :unlocked)
}

// Returns the members, with `is_done` as it is now.
fn with_done(
  edit tx: Tx,
  found: Round,
  take members: List<Member>,
  lock: BootLock,
) -> List<Member> {
  claim if succeeds {
    any find_done(_, _, asked, used) returned done {
      asked == old members
        and used == lock
        and result.size == asked.size
        and every at in 0..asked.size { result[at].is_done == done.has(asked[at].machine_id) }
    }
  }

  done = find_done(edit tx, found, members, lock)
  for edit member in members { member.is_done = done.has(member.machine_id) }
  members
}

// Returns the ids of those machines whose latest boot that applied an override for the round's
// device, whoever set it, began after the round did and reported success.
fn find_done(edit tx: Tx, found: Round, members: [Member], lock: BootLock) -> Set<Int> {
  machine_ids = members.map(member => member.machine_id)

  // The `between` makes Postgres use the index boot_applied. With `=`, it might walk back through
  // all of a machine's boots.
  Set.of(tx.all<Int>("""
    select wanted.id from unnest({machine_ids}::bigint[]) wanted (id), lateral (
      select asked_at, outcome from {Boots.rows()}
      where machine_id = wanted.id and is_override_applied
        and override_device between {found.device} and {found.device}
      order by override_device desc, boot.id desc limit 1 {lock.clause()}
    ) latest
    where asked_at > {found.started_at} and outcome = 'succeeded'
    """))
}

// How many of a round's machines have made the same progress.
pub data Tally is Row { round_id: Int, progress: Progress, machines: Int }

pub fn tallies(edit tx: Tx, _: Technician, round_ids: [Int]) -> List<Tally> {
  tx.all<Tally>("""
    select round_id, is_pending, is_applied, outcome, count(*) as machines
    from {all_members()} one where round_id = any({round_ids})
    group by round_id, is_pending, is_applied, outcome
    """)
}

// Returns those of the machines that have no key. server/api_keys_sql only lists one device's keys
// at a time, so this reads its table, and round_pages.tests would notice if that changed.
pub fn keyless(edit tx: Tx, _: Technician, machine_ids: [Int]) -> Set<Int> {
  Set.of(tx.all<Int>(db.unchecked("""
    select wanted.id from unnest({machine_ids}::bigint[]) wanted (id)
    where not exists (select 1 from st_key where holder = 'tenant:device:' || wanted.id)
    """)))
}

// Fails as `start_round` would.
pub fn preview_round(edit tx: Tx, _: Technician, draft: Draft) {
  namesake = tx.one<Int>("select id from {Rounds.rows()} where name = {draft.name}")
  refuse_conflicts(edit tx, draft, is_name_used: namesake is not none)
}

pub fn start_round(edit tx: Tx, technician: Technician, draft: Draft) {
  added = add_round(edit tx, technician, draft)
  refuse_conflicts(edit tx, draft, is_name_used: added is none)
  id = added else panic("a used name is refused")
  set_round_overrides(edit tx, technician, id, draft.device, draft.machines)
}

// Returns its id, or none if the name is used. It waits for any other start that has the name.
fn add_round(edit tx: Tx, technician: Technician, draft: Draft) -> Int? {
  tx.execute_one<Int>("""
    insert into {Rounds.rows()} (name, device, started_by)
    values ({draft.name}, {draft.device}, {technician.session.id})
    on conflict (name) do nothing returning id
    """)
}

fn refuse_conflicts(edit tx: Tx, draft: Draft, is_name_used: Bool) {
  busy = tx.all<Text>("""
    select name from {Machines.rows()} join {PendingOverrides.rows()} on machine_id = machine.id
    where name = any({draft.machines}) order by name
    """)
  used: List<Text> = if is_name_used { ["A round is already called {draft.name}"] } else { [] }
  round.refuse_if_any(409, used + busy.map(round.already_pending))
}

pub fn retry_round(edit tx: Tx, technician: Technician, name: RoundName, form: RetryForm) {
  claim before set_round_overrides(_, _, _, _, names) {
    any RetryForm.chosen(sent, _, _) returned chosen {
      sent == form and names == chosen.map(member => copy member.name)
    }
  }

  // The harm that must never happen: a machine that was mended during the retry is reimaged.
  claim after set_round_overrides(_, _, _, _, names) returned _ {
    fails or any find_done(_, _, checked, lock) returned done {
      lock is :for_share
        and names == checked.map(member => copy member.name)
        and every member in checked { not done.has(member.machine_id) }
    }
  }

  locked = lock_round(edit tx, technician, name)

  // The first look finds all that's in the way, so that a refusal can name it. Its lock guards
  // against a late success in this round: that report waits until the retry has ended.
  chosen = form.chosen(read_members(edit tx, locked, :for_share), locked.retries)
  machines = chosen.map(member => copy member.name)
  record_retry(edit tx, locked.id, machines)
  set_round_overrides(edit tx, technician, locked.id, locked.device, machines)

  // The second look guards against a success from outside this round, whose boot the first didn't
  // lock and may not have seen. The plans are locked by now, so no further boot can begin.
  round.refuse_done(with_done(edit tx, locked, chosen, :for_share))
}

// Counts the retry, and stops following these machines' earlier overrides.
fn record_retry(edit tx: Tx, round_id: Int, machines: [Text]) {
  tx.must_change("update {Rounds.rows()} set retries = retries + 1 where id = {round_id}")
  tx.must_change("""
    update {RoundOverrides.rows()} set is_latest = false
    where round_id = {round_id} and is_latest
      and machine_id in (select machine.id from {Machines.rows()} where machine.name = any({machines}))
    """)
}

pub fn cancel_round(edit tx: Tx, technician: Technician, name: RoundName) {
  claim change_plans.calls.size <= 1

  locked = lock_round(edit tx, technician, name)
  waiting = tx.all<RoundOverride>("""
    select * from {all_members()} one where round_id = {locked.id} and is_pending
    """)
  _ = change_plans(edit tx, waiting, (plan, own) => {
    // By now the machine may have booted, and been given an override that isn't the round's.
    claim succeeds
      and plan.pending
        == if (old plan).pending?.id == some(own.override_id) { none } else { (old plan).pending }

    if plan.pending?.id == some(own.override_id) { plan.cancel_override(own.override_id) }
  })
}

// Like `find_round`, but first waits for any other change to the round.
fn lock_round(edit tx: Tx, technician: Technician, name: RoundName) -> Round {
  _ = tx.one<Int>("select id from {Rounds.rows()} where name = {name} for update")
  find_round(edit tx, technician, name)
}

// Fails if any of the machines has an override pending, and the transaction then has to fail too.
fn set_round_overrides(
  edit tx: Tx,
  technician: Technician,
  round_id: Int,
  device: Device,
  machines: [Text],
) {
  claim change_plans.calls.size <= 1
  claim if succeeds {
    any change_plans<Text?>(_, _, _) returned refused {
      every name in refused { name is none }
    }
  }

  busy = change_plans(edit tx, add_round_overrides(edit tx, round_id, machines), (plan, own) => {
    claim succeeds
      and if (old plan).pending is none {
        result is none
          and plan.pending is some(set)
          and set.id == own.override_id
          and set.device == device
      } else {
        result is not none and plan.pending == (old plan).pending
      }

    if plan.pending is not none { return some(own.name) }
    plan.set_override(Override { id: own.override_id, device, set_by: technician.session.id })
    none
  })

  round.refuse_if_any(409, busy.filter_map(name => name).sorted().map(round.already_pending))
}

// `name` is the machine's.
data RoundOverride is Row { machine_id: Int, name: Text, override_id: Int }

fn add_round_overrides(edit tx: Tx, round_id: Int, machines: [Text]) -> List<RoundOverride> {
  tx.execute_all<RoundOverride>("""
    insert into {RoundOverrides.rows()} (round_id, machine_id)
    select {round_id}, id from {Machines.rows()} where name = any({machines})
    returning machine_id, override_id,
      (select name from {Machines.rows()} where machine.id = round_override.machine_id) as name
    """)
}
