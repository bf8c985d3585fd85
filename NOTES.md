# Notes

## Open questions about the spec
- **What is a matching set?** Here the pieces of a bundle are numbered, as plies are in a cutting room, and sleeve 3 only joins body 3. If sleeve 3 and collar 5 are both missing, two garments wait, and not one.
- **Does a repaired piece go through the later operations again?** Here it doesn't: it's repaired where the fault was made, and goes back to where it had got to. A recut piece does start again.
- **May a trainee work at an operation before being approved for it?** Here they may, since that's how they learn it. Approval only limits who is suggested.

## What must always hold
1. Parts are joined only with parts cut for the same bundle.
2. Only complete, sound sets count as ready to join.
3. A repaired piece never counts twice as output.
4. Finished garments never outnumber their scarcest part.
5. A trainee is suggested only for an operation they have been approved to do.
6. A suggested move never leaves waiting work with nobody to sew it.
7. A scan that was accepted is never lost, and one that's sent twice counts once.
