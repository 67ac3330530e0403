# Notes

## Open questions
- **What is a ticket?** SPEC.md doesn't say how deep queues nest, so every folder and every file is
  chased by identity, at any depth.
- **Did a ticket "exist throughout" if it was outside the source for a while?** It's taken not to
  have. If it's back by the end it's in the copy, without being copied again. If it isn't, the
  account lists it, and the copy can still be complete.
- **When is the copy rearranged?** Contents are stored by identity, and each move rearranges the
  program's chart of them. The folders on disk are laid out from that chart once, at the end, so
  there's never a half-arranged tree that could be mistaken for the copy.

## Rules that must always hold
1. If the copy is called complete, no ticket that was there the whole time is missing from it.
2. No ticket is in the copy twice, and each is in a queue where it really was.
3. Moving a ticket never makes its contents be copied again.
4. A new ticket that gets a deleted ticket's inode number is never taken for the old one.
5. Every ticket that was chased is in the account.
6. The source is never changed, and nothing that exists is overwritten.
