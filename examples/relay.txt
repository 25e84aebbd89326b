draft-example-relay, revision 02: unready

Features
  name         held to    senders            receivers         verdict
  handshake    mandatory  2/2 ash, birch     2/2 birch, ash    ready
  streams      mandatory  2/2 ash-go, cedar  2/2 cedar, birch  ready
  resumption   optional   1/2 ash            1/2 birch         unready
  early-data   optional   2/2 ash, birch     2/2 birch, ash    unready, waits for resumption
  compression  optional   0/2                0/2               unready

Cutting these optional features together would make the draft ready
  resumption
  early-data
  compression

Pairings to test next
  birch -> ash     resumption   passed on an older revision
  ash -> cedar     compression  one has passed in its role
  birch -> ash-go  compression  one has passed in its role

Counted as one implementation
  ash, ash-go, librelay

Current failures
  compression  ash -> birch  failed at 02

Discarded tests
  #3  resumption   birch -> ash   passed at 00  the feature has changed since
  #9  compression  ash -> ash-go  passed at 02  the two aren't independent
