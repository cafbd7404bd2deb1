// Puts the results into words. `names` is always the scenario's list of routers.
import time { format_duration }
import unicode
import ./link_map { RouterId }
import ./router { Router }

pub fn table(names: [Text], id: RouterId, router: Router?, now: Duration) -> Text {
  title = "{names[id]} at {format_duration(now)}"
  running = router else return "{title} is down\n\n"

  routes = running.table()
  var rows: List<List<Text>> = [["to", "cost", "next hops"]]
  for to, name in names {
    if to == id { continue }
    rows.push(match routes.get(to) {
      some(route) => [name, "{route.cost}", listed(names, route.next_hops)]
      none => [name, "-", "no route"]
    })
  }

  "{title}\n{indented(unicode.format_table(rows, [:left, :right, :left]))}\n"
}

fn listed(names: [Text], ids: [RouterId]) -> Text { ids.map(id => names[id][..]).join(", ") }

fn indented(text: Str) -> Text { text.lines().map(line => "  {line}\n").join("") }
