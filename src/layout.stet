// What all of the pages have in common.
import error
import markup
import server/http { Response }
import server/page

const style: Html = embed "style.html"

const technician_menu: Html = """
  <a href="/rounds">Rounds</a>
  <a href="/account">Account</a>
  <form method="post" action="/logout"><button>Sign out</button></form>
  """

// A page for a technician who has signed in.
pub fn show(title: Str, content: Html, status: u16 = 200) -> Response {
  frame(status, title, technician_menu, content)
}

pub fn show_to_anyone(status: u16, title: Str, content: Html) -> Response {
  frame(status, title, "", content)
}

// Sends someone who isn't signed in to the form for that, and otherwise says what went wrong.
pub fn show_error(failure: error.Error) -> Response {
  if http.refusal_of(failure) is some(:not_signed_in) { return http.redirect("/login") }
  show_to_anyone(
    failure.status,
    "That didn't work",
    """
      <p class="warning">{explanation(failure)}</p>
      <p>Go back to try again.</p>
      """,
  )
}

// The library's failures about accounts have only a code.
fn explanation(failure: error.Error) -> Text {
  match failure.server_kind() {
    :bad_password => "Wrong name or password."
    :shut_out => "That account is disabled."
    :bad_name | :name_size => "A name needs 1 to 64 bytes, with no slash or invisible character."
    :name_taken => "Someone already has that name."
    :weak_password => "A password needs at least 8 characters, and can't be a well-known one."
    _ if failure.client_code() == "outranked" =>
      "You can't do that to yourself, or to an admin who wasn't added before you."
    else => failure.public_message()
  }
}

fn frame(status: u16, title: Str, menu: Html, content: Html) -> Response {
  page.html(status, """
    <!doctype html>
    <html lang="en">
    <meta charset="utf-8">
    <meta name="viewport" content="width=device-width, initial-scale=1">
    <title>{title}</title>
    {style}
    <nav><a href="/">Fleet Boot Order Manager</a>{menu}</nav>
    <main><h1>{title}</h1>{content}</main>
    </html>
    """)
}

// A table with a link to the rest of its rows, or the sentence `if_empty` if there are none.
pub fn paged_table(headings: [Str], rows: [Html], next: Str?, if_empty: Str) -> Html {
  if rows.is_empty() { return "<p>{if_empty}</p>" }
  var head = List<Html>()
  for heading in headings { head.push("<th>{heading}</th>") }
  more: Html = if next is some(after) { "<p><a href='?after={after}'>More</a></p>" } else { "" }
  "<table><tr>{head}</tr>{rows}</table>{more}"
}

// As in "2027-03-01 09:00:05 UTC".
pub fn time(moment: Moment) -> Text { "{"{moment}".first_bytes(19).replace("T", " ")} UTC" }
