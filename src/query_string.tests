// Which parameters each route takes, on the real server.
import server/scenarios { Reply, anonymous }
import ./lab { Lab, matches_path, quartz, set_up_lab, upload }
import ./main { with_server }

with main

fn refuses_parameter(reply: Reply, name: Str) -> Bool {
  reply.status() == 400 and reply.text_at("field") == name and reply.text_at("error").contains(name)
}

test "a list or a count refuses a parameter that it doesn't take, and names it" {
  with_server(() => {
    ann = set_up_lab().ann
    _ = upload(ann, "oxides", "quartz", quartz)
    expect refuses_parameter(ann.get("/cells/count?group=metals"), "group")
    expect refuses_parameter(ann.get("/cells/count?sort=a"), "sort")
    expect refuses_parameter(ann.get("/cells?filtre=x"), "filtre")
  })
}

test "a search refuses a parameter that it doesn't know, and names it" {
  with_server(() => {
    ann = set_up_lab().ann
    path = matches_path(quartz)
    for (query, name) in [
      ("centering=F", "centering"),
      ("length_tolerence=0.1", "length_tolerence"),
      ("limit=1&sort=volume", "sort"),
      ("Centring=F", "Centring"),
      ("numbers=1", "numbers"),
      ("centering=", "centering"),
      ("centering", "centering"),
      ("%CE%B1=90", "α"),
    ] {
      reply = ann.get("{path}&{query}")
      expect reply.status() == 400 and reply.text_at("field") == name
      expect reply.text_at("error").contains(name)
    }

    expect ann.get(path.replace("gamma", "gama")).text_at("field") == "gama"
    expect anonymous().get("{path}&centering=F").status() == 401

    all = "%63entring=P&length_tolerance=1&length_percent=1&angle_tolerance=1&limit=1&after=&"
    expect ann.get("{path}&{all}").status() == 200
  })
}

test "each route that searches cells takes its own parameters, and no others" {
  paging: List<Str> = ["limit=1", "after="]
  of_search: List<Str> = [
    "centring=P", "length_tolerance=1", "length_percent=1", "angle_tolerance=1",
  ]
  routes: List<(Text, List<Str>)> = [
    ("/cells?", paging + ["filter=true", "sort=a"]),
    ("/cells/count?", ["filter=true"]),
    ("{matches_path(quartz)}&", paging + of_search),
  ]
  others: List<Str> = [
    "group=oxides", "lattice=", "is_new", "Filter=true", "filter.a=1", "order=a", "x=1",
  ]
  with_server(() => {
    ann = set_up_lab().ann
    for (path, own) in routes {
      expect ann.get("{path}{own.join("&")}").status() == 200
      for parameter in paging + of_search + others + ["filter=true", "sort=a"] {
        reply = ann.get("{path}{parameter}")
        if own.has(parameter) {
          expect reply.status() == 200
          continue
        }

        // It's named even if something else is wrong too.
        name = parameter.cut('=').0
        expect refuses_parameter(reply, name)
        expect refuses_parameter(ann.get("{path}{own[0]}&{own[0]}&{parameter}"), name)
        expect anonymous().get("{path}{parameter}").status() == 401
      }
    }
  })
}

test "the routes that don't search cells ignore a parameter that they don't know" {
  with_server(() => {
    Lab { admin, ann, .. } = set_up_lab()
    id = upload(ann, "oxides", "quartz", quartz).text_at("cell.id")
    for path in ["/cells/{id}", "/groups", "/keys"] { expect ann.get("{path}?x=1").status() == 200 }
    expect admin.get("/members?x=1").status() == 200
  })
}
