// Builds a jobs.json as earlier spoolers saved it. The forms are written out, and not encoded from
// the program's types, so that a change to those types can't change them too.

// A design's file, and the outline that was saved for it.
pub data SavedDesign { file: Text, outline: Text }

pub const three_stitches = SavedDesign {
  file: "thread red\n0 0\n1 1\nthread blue\n2 2\nend\n",
  outline: `{"digest":"4ca7718d413abf92c11feb5b6f22b4fe04d60263fb6c7a9b42ea266fa95f0af3","size":3,`
    + `"changes":[{"at":0,"color":"red"},{"at":2,"color":"blue"}]}`,
}

pub const ten_stitches = SavedDesign {
  file: "thread red\n0 0\n1 0\n2 0\n3 0\n4 0\nthread blue\n0 1\n1 1\n2 1\n3 1\n4 1\nend\n",
  outline: `{"digest":"dae3e442fbad52a39e76a8cc2cb135b6a8f5a9a753c367bda0cd5a5a5e52dc1a","size":10,`
    + `"changes":[{"at":0,"color":"red"},{"at":5,"color":"blue"}]}`,
}

// An order for this design, which was added as "rose".
pub fn SavedDesign.order(self, id: Int) -> Text {
  "\{\"id\":{id},\"name\":\"rose\",\"outline\":{@outline}}"
}

// Jobs in these states are on these machines, from job 1 on, and `queued` more follow them.
pub fn SavedDesign.jobs_json(
  self,
  states: [Str],
  queued: Size,
  machines: [Str] = ["left", "right"],
) -> Text {
  jobs = List.filled_by(
    states.size,
    i => "\{\"order\":{@order(i + 1)},\"machine\":\"{machines[i]}\",{states[i]}}",
  )
  queue = List.filled_by(queued, i => @order(states.size + i + 1))
  next_id = states.size + queued + 1
  "\{\"next_id\":{next_id},\"queue\":[{queue.join(",")}],\"jobs\":[{jobs.join(",")}]}"
}
