// Helpers for the tests of what older releases wrote. Each before_… folder here has a release's
// data folder in data/. If its replies are still sent unchanged, they're in replies.txt, where each
// line has a path below the client's, a space and the reply. Never regenerate any of them.
import ../scenes { admin, Desk, desk_for, with_files }

// The ids of a saved client's invoices, and the paths of its declarations and drafts.
pub data OldData { desk: Desk, invoices: List<Text>, declarations: List<Text>, drafts: List<Text> }

fn listed(desk: Desk, list: Str, field: Str) -> List<Text> {
  reply = desk.client.get("{desk.path}/{list}")
  List.filled_by(reply.int_at("items.size"), i => reply.text_at("items.{i}.{field}"))
}

// Starts the server on a data folder that has these files, and one client.
pub fn with_old_data(files: [(Str, [u8])], scene: fn(OldData)) {
  paths = files.map(((name, _)) => "data/{name}")
  with_files(List.filled_by(paths.size, i => (paths[i][..], files[i].1)), () => {
    desk = desk_for("acme", admin().get("/clients").text_at("items.0.id"))
    scene(OldData {
      desk,
      invoices: listed(desk, "invoices", "id"),
      declarations: listed(desk, "declarations", "declaration")
        .map(id => "{desk.path}/declarations/{id}"),
      drafts: listed(desk, "drafts", "id").map(id => "{desk.path}/drafts/{id}"),
    })
  })
}

// Checks that each path in a replies.txt still gets its reply, byte for byte.
pub fn OldData.expect_replies(self, replies: Str) {
  for line in replies.lines() {
    (path, reply) = line.cut(' ')
    expect reply == @desk.client.get("{@desk.path}/{path}").body
  }
}
