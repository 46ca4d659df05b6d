# Notes

## Rules that must always hold
1. No folder is out for editing on two drives at once, including through a parent folder.
2. While a cue is out, its originals are read-only. When it's home, they have their old modes again.
3. My edits, additions and deletions come home, but never over something that changed in the studio.
4. Changes to reference copies never overwrite the studio's files.
5. Work from a written-off drive goes beside the current cue for review. It never lands inside the folder that was lent, whatever part I name.
6. No work leaves a drive until it's safe somewhere else, even if the drive is pulled or the power fails, however many times.
7. Renaming a cue or changing its modes never lets it go out on a second drive.
8. A check-in never ends a loan, frees a folder for another drive, or changes my files on the drive.
9. If nobody changes the originals, the return leaves them with the same contents as if I'd never checked in, and nothing for review.
10. A folder that's in none of a drive's copies comes home only if I name it, and leaves the drive only once all of it is safe in the studio.
11. An older backup of a drive never destroys my work, if it can be recognized. The copy that was checked in is never taken for one.
12. A folder that's stuck on a drive, arriving or leaving, never keeps its other folders from coming home.

## Other rules
- An overdue loan stays out, and returns as usual. It's overdue from the day after its date, in local time. If the time zone can't be found, `return`, `check-in` and `status` use UTC and warn once, even if no loan has a date.
- Lending a whole loan again to the drive that has it, with a different `--due`, moves its date and leaves the copy alone. A different date for part of a loan is refused, and a folder named by `--ref` keeps its date. A refused lend moves no date. After an interrupted one, a drive takes the studio's date when they next meet.
- A cue can't be lent or passed alone while its reel is out, even if it has come home early. Cues that may travel apart should be lent by name.
- A cue that a drive passed on goes to review if that drive is written off before the studio hears of the pass. Writing off single folders avoids that.
- A review folder is called `CUE.review-DRIVE`, then `-2` and so on. It's writable, even inside a reel that's out. If the cue's parent has gone, it's put in the nearest folder that's left.
- A copy whose loan has ended is placed for review whole, or just the part that's named, unless that's as it was last checked in, or else lent, and the studio still has the folder. Its review folder goes beside the folder that was lent, is named after it, and keeps the paths within it. The rest stays on the drive, and each later part gets a review folder of its own.
- Of a reference copy, only new and changed files are placed for review. Deletions are ignored.
- A folder that's out can still be taken as a reference. A drive keeps the reference copy that it has, so return that to get a fresh one.
- If an original changed in the studio while it was out, it stays, and the drive's version is placed for review beside the folder being returned.
- Changes are found by content. A change of only a time or a mode on the drive doesn't come home.
- A drive's copy has the original's mode, owner and group, where the drive and the system allow. That includes a folder's setgid and sticky bits, but not a file's. Its owner can always edit it, and a reference copy's files are read-only.
- An edited file keeps the original's mode, and its owner and group where the system allows. A new one takes those of the folder being returned, and is executable only if it was on the drive.
- A file or folder that's added or placed for review gives its group no access if that group can't read it on a drive that keeps modes, or can't read the studio's original at its path. The group is the one that it gets at home, and the same goes for others. An original that's out also counts with the mode that it was lent with, even after a check-in has deleted it, and one that can't be looked at counts as private. What only some other group could read is closed to the cue's group.
- A returned or passed folder is removed from its drive. That's so even if it or its parent was made read-only there. Anything else on a drive is left alone.
- A lend happens wholly or not at all, though an interrupted one may leave its reference copies. A return goes folder by folder, and stops at the first that can't come home.
- A lend or a pass is refused if the drive's folder that a copy would go into can't be written. If something gets in a copy's way later, it stays hidden until that has gone, and each command with the studio says what it is. A pass that's run again for that copy fails.
- A return or a check-in stages its work in `.takeaway-incoming` beside the folder, whose parent is writable by its owner meanwhile. After an interruption, the next command on the studio tidies up and puts the modes right. If the staged work has gone by then, the drive keeps its copy, and its next return places that for review. What a check-in lost that way comes with the next check-in or the return.
- A return has to be able to write to the drive. If it's interrupted, the drive may be unable to pass that cue on until it has met the studio again.
- A drive keeps `.takeaway/spare`, of twice its records' size plus 256 KB, and gives that up to save its records when it's full.
- Names that begin with `.takeaway` are the program's. One that's made in a cue can block a lend or a return until it's renamed.
- If a drive's copy is edited after an interrupted return or pass had already taken effect, it stays there, and its next return places it for review.
- A lent folder that's missing from the drive or the studio isn't taken for deleted. The return is refused until it's put back or written off. A reference or written-off copy that's missing is reported, and then forgotten.
- Once the studio knows that a loan has moved to another drive, a backup of the first drive goes for review, whether or not it missed a check-in.
- A pass from a backup that's known to be older is refused if the receiver has the hidden copy of an interrupted pass.
- A pass also copies the giver's reference copies that the receiver lacks. The studio learns of it at its next lend, check-in or return with either drive.
- A written-off drive can be used again once it turns up. A name stays with its drive, even a lost one.
- Symbolic links are copied as links and never followed, so a drive that can't store them can't take that folder. A file with several hard links is read-only until all of its names are home, and an edit comes home to just one name.
- A folder can't be lent if it holds a pipe, a socket, a device, a mount point or a file that's open for writing. Linux only tells a file's owner or root about the last. The top of the studio can't be lent, and nor can a folder on a disk that ignores modes. Studios and drives can't be nested.

### Folders that can't be removed
- If a folder is home or was passed on, but can't be removed from its drive, the return or the pass says what's in the way, goes on to its other folders and exits with 1. That also goes for a part of a loan, a reference or written-off copy and a new folder, and for a file that's open for writing or a failing disk.
- Later commands with the drive exit as usual, and each tries again to remove what's left. The drive's `status` mentions it, but doesn't count it as carried. So does a return or a check-in that names it, and a return that has nothing else to bring.
- A reel is checked in, passed and returned without what's left of a cue that came home early.
- Nothing can be lent or passed to a place that overlaps what's left, until that has gone. Deleting or moving it is enough.
- Once what's left is edited or added to, it's treated as after an interrupted return, and the next command says so.

### Check-ins
- A check-in brings work home by a return's rules, with its refusals and its report. The loan, its due date and the drive's copy stay as they are.
- It passes over reference copies silently, and says that a copy whose loan has ended is no longer on loan. Naming either kind, or part of one, is refused before any work comes home, but naming a folder above one isn't. A drive with no loans ends with "has nothing to check in".
- What it adds is read-only and out like the rest, and so is whatever the studio keeps in a conflict. When the loan ends, an addition gets the mode that a return would have given it at that check-in.
- Later check-ins and the return bring and list only what changed on the drive since that path was last checked in, on whichever drive.
- A conflict is listed and placed for review once, until the path changes on the drive again. That change comes home if the studio has gone back to what it had, or has taken the drive's version. What changed only in the studio makes no review folder until the return, which places whatever differs.
- An original that's unchanged but open for writing is kept as in a conflict, and the next check-in or the return tries it again.
- A cue that came home early, and was then made again on the drive, is left alone as "no longer on loan". Naming it is refused.
- Like a lend or a return, it first hears of passes and finishes an interrupted command, even with `--dry-run`. So a loan that was passed to a written-off drive ends then, and what an interrupted return had brought home is removed from the drive.
- A copy that missed a check-in which changed its loan can't be returned or checked in, in whole or in part, even with `--dry-run`. A conflict counts as a change. Once its loan has ended, it goes for review like any written-off copy.
- If the drive's records can't be saved, a check-in goes ahead, and warns if it finds any changes.
- A write-off leaves the studio with what was checked in.
- `--dry-run` prints the same lines, with "would check in" and no review folder. It brings nothing home and records no check-in.
- The studio's `status` gives the local date on which a loan was last checked in whole, even with no changes. Checking in its parts doesn't count.

### New folders
- A new folder is one on a drive that neither lies in nor holds any of its copies, including reference and written-off ones. A lent cue that was renamed on the drive counts as one, and its loan goes on.
- A return that names one brings it home whole, in its turn. Its modes, owner and group are an addition's, taken from the studio's folder that it goes into. A check-in that names one is refused before any work comes home.
- A return points out what stays on the drive at its end, once each and in order of path. With names, that's what lies beside what it returned, or beside the folders above that. The top of the drive counts only if it returned a folder that's right there, and never for a check-in. At the top, files, links, hidden names and `lost+found` are skipped.
- With no names it points out everything, and each new folder by the outermost path that the studio lacks. Of folders that the studio has too, one that holds nothing new to return is pointed out whole if it holds files or lies beside what was returned. So is a folder that can't be read.
- A drive "carries nothing" only if there's nothing to point out, nothing still arriving and nothing that couldn't be removed.
- A new folder is refused if the studio lacks its parent or has anything at its path, if it would lie in or hold something that's out, even under a new name, or if it overlaps another studio or drive. It may go into a cue that came home early.
- One whose path the studio has already stays on the drive, even if the two are the same. So does `cues` itself, once its last loan has left the drive and something else keeps it there.
- If the studio gains that path just as the folder arrives, or before an interrupted return is finished, its files are added one by one, and those that clash are placed for review.
- If it's edited on the drive after an interrupted return had taken effect, what's left of it stays there, and can come home under another name. If its staged work goes missing, the drive keeps all of it.
