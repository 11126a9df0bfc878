# Notes

## Open questions about the spec
- **How far are references followed?** The spec says "the records its filters match and those they
  refer to". That's read as one step: a job brings its customer, but not what the customer refers to.
- **Who wins when edits collide?** The spec doesn't say. For each field, the last edit to reach the
  server wins. A delete is final, so an edit that reaches the server after it is refused.
- **Is a refusal an acknowledgement?** It's taken to be one: the device reports the refused edit and
  stops keeping the record for it. Otherwise a deleted record would stay on the device forever.

## Rules that must always hold
1. A record that's dropped from my device is still there for everyone else. Only a delete deletes.
2. A record that I've edited stays on my device until the server has acknowledged those edits.
3. Once syncing settles, my device holds exactly the records that my filters match and those they
   refer to, each as the server has it.
4. When a record goes, I'm told truthfully whether it left my slice or was deleted.
5. The server handles each of my edits once and in order, whatever is lost or repeated, and whoever
   crashes.
6. The listing gives every filter that justifies a record, and no other.
