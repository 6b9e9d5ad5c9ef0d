// What all of the pages have in common.
import markup
import server/http { Response }
import server/owned
import server/page

const style: Html = embed "style.html"

// Reads a list's `after` and `limit` from the query string.
pub type Paging = owned.Wanted<100>

pub fn show(title: Str, content: Html) -> Response {
  page.html(200, """
    <!doctype html>
    <html lang="en">
    <meta charset="utf-8">
    <meta name="viewport" content="width=device-width, initial-scale=1">
    <title>{title}</title>
    {style}
    <nav><a href="/">Fleet Boot Order Manager</a></nav>
    <main><h1>{title}</h1>{content}</main>
    </html>
    """)
}

// A table with a link to the rest of its rows, or the sentence `if_empty` if there are none.
pub fn paged_table(headings: [Str], rows: [Html], next: Str?, if_empty: Str) -> Html {
  if rows.is_empty() { return "<p>{if_empty}</p>" }
  var head = List<Html>()
  for heading in headings { head.push("<th>{heading}</th>") }
  more: Html = if next is some(after) { "<p><a href='?after={after}'>More</a></p>" } else { "" }
  "<table><tr>{head}</tr>{rows}</table>{more}"
}
