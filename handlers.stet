// The only code that can call a stored handler. A claim can't name a handler's own calls, so it
// names those of `SealedHandler.run`, and the private field leaves no way around that. Keep blocks
// and retries out of this module, so that it has nothing to treat one move differently by.

// A handler fails with this to have its move retried. Operators see the reason.
pub data MoveFailed { reason: Text }

// Copies one block's data to a healthy block.
pub type Handler = later fn() fails MoveFailed

pub type SealedHandler { handler: Handler }

pub spec fn SealedHandler.holds(self, handler: Handler) -> Bool { identical(@handler, handler) }

pub fn SealedHandler.new(take handler: Handler) -> SealedHandler uses nothing {
  claim result.holds(old handler)

  SealedHandler { handler }
}

pub fn SealedHandler.run(self) { @handler() }
