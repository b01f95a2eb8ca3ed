// Lists and counts on the real server, which has to answer the question that's asked, or refuse it.
import server/scenarios { Reply }
import ./lab { quartz, set_up_lab, upload }
import ./main { with_server }

with main

// ## Parameters

fn refuses_parameter(reply: Reply, name: Str) -> Bool {
  reply.status() == 400 and reply.text_at("field") == name and reply.text_at("error").contains(name)
}

test "a list or a count refuses a parameter that it doesn't take, and names it" {
  with_server(() => {
    ann = set_up_lab().ann
    _ = upload(ann, "oxides", "quartz", quartz)
    expect refuses_parameter(ann.get("/cells/count?group=metals"), "group")
    expect refuses_parameter(ann.get("/cells/count?sort=a"), "sort")
    expect refuses_parameter(ann.get("/cells?filtre=x"), "filtre")
  })
}
