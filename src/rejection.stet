// Why a request was rejected. The client gets "ERR" and the case's name.
pub type Rejection =
  | unknown   // There's no such command.
  | args      // It has the wrong number of arguments.
  | bad       // An argument is malformed or out of range.
  | exists    // A home already has that name.
  | full      // There's no room for another home.
  | missing   // There's no such home.
  | verified  // The home was already verified on another wire.
  | busy      // The server is overloaded or shutting down.
