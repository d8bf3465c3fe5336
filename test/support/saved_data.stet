// Starts the server on data that an earlier build saved. A scene can't, since it doesn't use real
// password hashes.
import exec
import io
import ./lab

// Each such folder has one manager, Ann, who has one host. Returns the server, which logs to
// server.log, and that host with a new key.
pub fn open(files: [(Str, [u8])]) -> (exec.Child, lab.Rig) {
  io.make_folders("data")
  for (name, bytes) in files {
    match name.strip_prefix("blobs/") {
      some(blob) => {
        io.make_folders("data/blobs")
        io.save("data/blobs/{blob}", bytes)
      }
      none => io.save("data/{name}", bytes)
    }
  }

  server = lab.start(log: :file("server.log", :truncate))
  manager = lab.log_in("ann", "ann password")
  [host] = lab.hosts(manager) else panic("Ann has one host")
  (server, lab.with_new_key(manager, host.id))
}
