// Lists and counts, on the real server. cell_query.tests has more about filters.
import server/scenarios { anonymous, wait }
import ./lab { Lab, count_of, filtered, lysozyme, quartz, samples_at, set_up_lab, upload }
import ./main { with_server }

with main

test "cells are sorted, filtered, counted and paged, without another group's" {
  with_server(() => {
    Lab { admin, ann, ann_id, bo } = set_up_lab()
    expect admin.put("/groups/metals", "").status() == 204
    expect admin.put("/groups/metals/members/{ann_id}", "").status() == 204
    _ = upload(ann, "oxides", "quartz", quartz, "2029-01-01")
    _ = upload(bo, "proteins", "lysozyme", lysozyme)
    wait(1s)
    _ = upload(ann, "metals", "silicon", [3.8403, 3.8403, 3.8403, 60.0, 60.0, 60.0], "2031-01-01")
    wait(1s)
    _ = upload(ann, "oxides", "rutile", [4.594, 4.594, 2.959, 90.0, 90.0, 90.0], "2028-01-01")

    for (sort, expected) in [
      ("", "rutile silicon quartz"),
      ("uploaded_at", "quartz silicon rutile"),
      ("embargo_until", "rutile quartz silicon"),
      ("group,sample", "silicon quartz rutile"),
      ("-volume", "quartz rutile silicon"),
      ("-lattice", "rutile quartz silicon"),
    ] {
      for limit in [1, 100] {
        expect samples_at(ann, "/cells?sort={sort}&limit={limit}") == expected
      }
    }

    for (filter, expected) in [
      (`group = "oxides"`, "rutile quartz"),
      (`group != "oxides" or sample contains "LYS"`, "silicon"),
      (`lattice starts_with "tetragonal"`, "rutile"),
      ("volume > 50 and a = 4.9134", "quartz"),
      ("uploaded_at >= 2027-03-01 and embargo_until < 2030-01-01", "rutile quartz"),
      ("true or published_at = null", "rutile silicon quartz"),
      (`group = "proteins"`, ""),
    ] {
      expect samples_at(ann, filtered("/cells", filter)) == expected
      expect count_of(ann, filter) == expected.words().count()
    }

    expect samples_at(bo, "/cells?limit=1") == "lysozyme"
    expect bo.get("/cells/count").int_at("count") == 1
    expect admin.get("/cells/count").int_at("count") == 0
    for bad in ["volume >", "color = 1", `volume = "big"`] {
      expect ann.get(filtered("/cells", bad)).status() == 400
    }

    expect ann.get("/cells?sort=color").status() == 400
      and anonymous().get("/cells").status() == 401
  })
}

test "a filter of more than 5,000 characters is refused, in a message that gives the limit" {
  with_server(() => {
    ann = set_up_lab().ann
    costly = "\"{"a".repeat(14_000)}\" like \"%{"_".repeat(7000)}b%\""
    for path in ["/cells", "/cells/count"] {
      reply = ann.get(filtered(path, costly))
      expect reply.status() == 400 and reply.text_at("error").contains("5000 characters")
    }

    // It counts characters, and not bytes.
    for letter in ["a", "é"] {
      longest = "sample = \"{letter.repeat(4989)}\""
      too_long = "sample = \"{letter.repeat(4990)}\""
      expect count_of(ann, longest) == 0
      expect ann.get(filtered("/cells", longest)).int_at("items.size") == 0
      expect ann.get(filtered("/cells/count", too_long)).status() == 400
      expect ann.get(filtered("/cells", too_long)).status() == 400
    }
  })
}
