# Notes

## Rules that must always hold
1. No folder is out for editing on two drives at once, even through a parent folder, a new name or a change of modes.
2. While a cue is out, its originals are read-only. When it's home, they have their old modes again.
3. My edits, additions and deletions come home, but never over something that changed in the studio.
4. Changes to reference copies never overwrite the studio's files.
5. Work from a written-off drive goes beside the current cue for review. It never lands inside the folder that was lent, whatever part I name.
6. No work leaves a drive until it's safe somewhere else, even if the drive is pulled or the power fails, however many times. A new folder comes home only if I name it, and leaves the drive only once all of it is safe in the studio.
7. A check-in never ends a loan, frees a folder for another drive, or changes my files on the drive. If nobody changes the originals, the return leaves them with the same contents as if I'd never checked in, and nothing for review.
8. An older backup of a drive never destroys my work, if it can be recognized. The copy that was checked in is never taken for one.
9. A folder that's stuck on a drive, arriving or leaving, never keeps its other folders from coming home.

## Other rules

### Lending and passing
- A lend happens wholly or not at all, though an interrupted one may leave its reference copies.
- A folder can't be lent or come home if it holds a pipe, a socket, a device or a file that's open for writing, which Linux only tells the file's owner or root. The top of the studio can't be lent, and nor can a folder that holds a mount point or is on a disk that ignores modes. Studios and drives can't be nested.
- A cue can't be lent or passed alone while its reel is out, even if it has come home early.
- A folder that's out can still be taken as a reference. A drive keeps the reference copy that it has, and a pass copies those that the receiver lacks.
- A lend or a pass is refused if the drive's folder that a copy would go into can't be written. If something gets in a copy's way later, it stays hidden until that has gone, and each command with the studio says what it is. A pass that's run again for that copy fails.
- The studio learns of a pass at its next lend, check-in or return with either drive, even a dry run. The cue goes for review if either drive has been written off by then. Writing off single folders avoids that.
- A written-off drive can be used again once it turns up. A name stays with its drive, even a lost one.

### Due dates
- An overdue loan stays out, and returns as usual. It's overdue from the day after its date, in local time. If the time zone can't be found, `return`, `check-in` and `status` use UTC and warn once, even if no loan has a date.
- Lending a whole loan again to the drive that has it, with a different `--due`, moves its date and leaves the copy alone. A different date for part of a loan is refused, and a folder named by `--ref` keeps its date. A refused lend moves no date. After an interrupted one, a drive takes the studio's date when they next meet.

### Returning
- A return has to be able to write to the drive. It takes loans and new folders in the order named, and stops at the first that can't come home.
- Changes are found by content. A change of only a time or a mode on the drive doesn't come home.
- A lent folder that's missing from the drive or the studio isn't taken for deleted. The return is refused until it's put back or written off. A reference or written-off copy that's missing is reported, and then forgotten.
- A returned or passed folder is removed even if it or its parent was made read-only on the drive. The empty folders above a whole copy or a new folder go too, and anything else is left alone.
- A return points out what stays on the drive at its end, once each and in order of path. With names, that's what lies beside what it returned, or beside the folders above that, as it is for a check-in. The top of the drive counts only if it returned a folder that's right there, and never for a check-in.
- With no names it points out everything, and each new folder by the outermost path that the studio lacks. Of folders that the studio has too, one that holds nothing new to return is pointed out whole if it holds files or lies beside what was returned. So is a folder that can't be read.
- A drive "carries nothing" only if there's nothing to point out, nothing still arriving and nothing that couldn't be removed.

### Review folders
- A review folder is called `CUE.review-DRIVE`, then `-2` and so on. It's writable, even inside a reel that's out. If the cue's parent has gone, it's put in the nearest folder that's left.
- In a conflict the original stays, and the review folder goes beside the folder being returned.
- Of a reference copy, only new and changed files are placed for review. Deletions are ignored.
- A copy whose loan has ended is placed for review whole, or just the part that's named, unless that's as it was last checked in, or else lent, and the studio still has the folder. Its review folder is named after the folder that was lent, and keeps the paths within it. Each later part gets a review folder of its own.

### Check-ins
- A check-in brings work home by a return's rules, with its refusals and its report. `--dry-run` prints the same lines, with "would check in" and no review folder.
- It passes over reference copies silently. It says "no longer on loan" of a copy whose loan has ended, and of a cue that came home early and was made again on the drive. Naming any of those, part of one or a new folder is refused before any work comes home, but naming a folder above a copy isn't. A drive with no loans ends with "has nothing to check in".
- What it adds is read-only and out like the rest, and so is whatever the studio keeps in a conflict. When the loan ends, an addition gets the mode that a return would have given it at that check-in.
- Later check-ins and the return bring and list only what changed on the drive since that path was last checked in, on whichever drive. The studio keeps that record for good if the loan is written off.
- A conflict is listed and placed for review once, until the path changes on the drive again. That change comes home if the studio has gone back to what it had, or has taken the drive's version. What changed only in the studio makes no review folder until the return, which places whatever differs.
- An original that's unchanged but open for writing is kept as in a conflict, and the next check-in or the return tries it again.
- The studio's `status` gives the local date on which a loan was last checked in whole, even with no changes. Checking in its parts doesn't count.

### Backups of a drive
- A check-in that finds changes stamps the drive's records, and the stamps go with each pass. If the records can't be saved, it warns and goes ahead.
- A copy that missed a check-in which changed its loan can't be returned or checked in, in whole or in part, even with `--dry-run`. A conflict counts as a change. Once its loan is written off, it goes for review.
- Once the studio knows that a loan has moved to another drive, a backup of the first drive goes for review, whether or not it missed a check-in. If it was the backup that passed the loan on, even an older one, the drive's own copy goes for review.
- A pass from a backup that's known to be older is refused if the receiver has the hidden copy of an interrupted pass.

### New folders
- A lent cue that was renamed on the drive counts as a new folder, and its loan goes on.
- A new folder is refused if the studio lacks its parent or has anything at its path, even the very same. It's also refused if it would lie in or hold something that's out, even under a new name, or if it overlaps another studio or drive. It may go into a cue that came home early.
- If the studio gains that path just as the folder arrives, or before an interrupted return is finished, its files are added one by one, and those that clash are placed for review.

### Folders that can't be removed
- Whatever kind of folder it is, and whatever is in its way, only the first command that fails to remove it exits with 1. Each later command with the drive tries again.
- The drive's `status` mentions what's left, but doesn't count it as carried. So does a return or a check-in that names it, and a return that has nothing else to bring.
- A reel is checked in, passed and returned without what's left of a cue that came home early.
- What's left can't be passed, and nothing can be lent or passed to a place that overlaps it. Deleting or moving it is enough.

### Interruptions
- A return or a check-in stages its work in `.takeaway-incoming` beside the folder, whose parent is writable by its owner meanwhile. After an interruption, the next command on the studio tidies up and puts the modes right.
- If the staged work has gone by then, the drive keeps all of it. A copy's next return places it for review, a new folder has to be named again, and a check-in's work comes with the next check-in or the return.
- If a folder is edited on the drive after its return or pass has taken effect, because that was interrupted or couldn't remove it, it stays there and the next command says so. Its next return places it for review, and a new folder needs a new name first.
- After an interrupted return, a drive may be unable to pass that cue on until it has met the studio again.

### Modes, owners and special files
- A drive's copy has the original's mode, owner and group, where the drive and the system allow. That includes a folder's setgid and sticky bits, but not a file's. Its owner can always edit it, and a reference copy's files are read-only. A drive is taken to keep modes unless it shows its records as executable.
- An edited file keeps the original's mode, and its owner and group where the system allows. A new one takes those of the folder being returned, and is executable only if it was on the drive. A new folder takes them from the studio's folder that it goes into.
- A file or folder that's added or placed for review gives its group no access if that group can't read it on a drive that keeps modes, or can't read the studio's original at its path. The group is the one that it gets at home, and the same goes for others. An original that's out also counts with the mode that it was lent with, even after a check-in has deleted it, and one that can't be looked at counts as private. What only some other group could read is closed to the cue's group.
- Symbolic links are copied as links and never followed, so a drive that can't store them can't take that folder. A file with several hard links is read-only until all of its names are home, and an edit comes home to just one name.
- Names that begin with `.takeaway` are the program's. One that's made in a cue can block a lend or a return until it's renamed.
- A drive keeps `.takeaway/spare`, of twice its records' size plus 256 KB, and gives that up to save its records when it's full.
