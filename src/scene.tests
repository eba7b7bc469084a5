// Helpers for the tests that run the real main on a simulated network, disk and clock.
import server/scenarios { close, write_bytes }
import ./main

pub fn token(who: Str) -> Text { "the-secret-token-of-{who}" }

pub fn with_server(scene: fn()) {
  tokens = ["admin", "ann", "bo"].map(who => "{who}:{token(who)}").join(",")
  scenarios.run(main.main, settings: ["--listen", "127.0.0.1:8090", "TOKENS={tokens}"], scene)
}

// Signs in on a new connection, sends a request, and returns what follows the greeting. Several
// connections of one phone need names of their own, such as "ann/1" and "ann/2".
pub fn exchange(connection: Str, request: [u8]) -> List<u8> {
  (who, _) = connection.cut('/')
  reply = write_bytes(connection, concat(["HELLO {token(who)}\n", request]), 10s).bytes()
  close(connection)
  copy (reply.strip_prefix("OK {who}\n") else reply[..])
}

// Sends a line, and returns the reply without its last newline.
pub fn ask(connection: Str, request: Str) -> Text {
  exchange(connection, "{request}\n").utf8_lossy().trim_end()
}
