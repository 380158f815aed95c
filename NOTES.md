# Notes

## Open questions about the spec
- **Where are the logs, and what are they called?** The spec doesn't say. They're taken to be in one
  folder, as `NAME.log`, with rotated files beside them that are named as logrotate names them.
- **What does the limit on open files count?** It's taken to count every descriptor of the process,
  as the kernel's does, and not only the logs.
- **What if an older file turns up after a newer one has been begun?** Printing it would break the
  order, which the spec makes a rule. So it's left unread, and the account shows it.

## What must always hold
1. The follower never has more files open than its limit.
2. However much one scooter writes, every other scooter's lines keep coming.
3. A scooter's lines come out in the order that it wrote them, each once, across rotations.
4. A new file never starts at an old file's position just because it got the same inode number.
5. When lines vanish unread, the account says so.
6. A deleted file that's being held isn't let go while it has unread lines.
