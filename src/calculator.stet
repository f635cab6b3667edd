// The calculator as this program sees it: a terminal, and a process that may be waiting on it.

pub port Calculator {
  // Starts a fresh calculator on a fresh terminal.
  start() within forever -> started | failed(reason: Text)

  // Ends it, and all that it has started. It does nothing if there's none.
  stop() within forever -> stopped

  // Keys that can't be delivered are dropped. What's received next shows the end or the hang.
  send(keys: Str) within 5s -> sent

  // Whether its terminal hands it whole lines, or each key as it comes.
  input_mode() -> lines | keys

  // Returns output as soon as there is some, or `:nothing` once `wait` has passed.
  receive(wait: Duration) within forever -> output(List<u8>) | nothing | ended(how: Text)

  // Whether the system has it blocked, waiting for input from its terminal. A look at a process
  // that's stuck in the kernel can itself get stuck.
  activity() within 1s -> reading | busy
}
