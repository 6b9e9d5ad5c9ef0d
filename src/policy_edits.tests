// Several open pages, and scripts, that edit one machine's policy. The model only knows what's
// saved and what each page showed, and not how a form says so.
import server/scenarios
import ./lab { OpenForm, first_policy, open_policy, save, signed_in, with_server }

with scenarios

// There are few policies, so that one often comes back or is saved twice.
table Entries | typed: Str             | listed: Str {
  empty       | ""                     | ""
  one         | "usb else disk"        | "usb else disk"
  two         | " usb\r\n\r\ndisk\r\n" | "usb, disk"
  swapped     | "disk\nusb"            | "disk, usb"
}

type Fallback = shell | rescue
data Policy { entries: Entries, fallback: Fallback }

type Tab = left | right
type Step = reload(Tab) | save(Tab, Policy) | resend(Tab) | script(Policy) | override_and_boot
type Steps = List<Step> where it.size <= 20

data Page { form: OpenForm, showed: Policy, typed: Policy }

test "a page only replaces the policy that it showed, and otherwise keeps what was typed" (
  steps: Steps,
) {
  set_time_limit(120s)
  with_server(() => {
    admin = signed_in("admin")
    machine = lab.enroll(admin, "rack-1", "")
    var saved = Policy { entries: :empty, fallback: :shell }
    var pages =
      Tab.all.map(_ => Page { form: open_policy(admin, "rack-1"), showed: saved, typed: saved })
    for step in steps {
      match step {
        :reload(tab) => pages[Int(tab)] = Page {
          form: open_policy(admin, "rack-1"),
          showed: saved,
          typed: saved,
        }
        :save(tab, typed) => {
          pages[Int(tab)].typed = typed
          pages[Int(tab)].send(admin, edit saved)
        }
        :resend(tab) => pages[Int(tab)].send(admin, edit saved)
        :script(policy) => {
          reply = lab.set_policy(admin, "rack-1", policy.entries.typed, policy.fallback.name)
          expect reply.status() == 303
          saved = policy
        }
        :override_and_boot => {
          _ = lab.set_override(admin, "rack-1", "usb")
          expect lab.order_of(lab.boot(machine, "usb")) == "usb"
        }
      }

      expect first_policy(admin)
        == "{saved.entries.listed} (fallback: {saved.fallback.name})".trim()
    }
  })
}

fn Page.send(edit self, technician: scenarios.TestClient, edit saved: Policy) {
  @form.entries = @typed.entries.typed
  @form.fallback = @typed.fallback.name
  reply = save(technician, @form)
  if saved == @showed or saved == @typed {
    expect reply.status() == 303
    saved = @typed
    return
  }

  expect reply.status() == 409
  expect reply.body.contains(
    "Saved: {saved.entries.listed} <small>(fallback: {saved.fallback.name})"
  )
  next = lab.policy_form(reply)
  expect next.entries == @form.entries and next.fallback == @form.fallback
  @form = next
  @showed = saved
}
