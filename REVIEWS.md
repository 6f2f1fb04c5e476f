# Reviews

## 2027-01-08, at bab7ca0

I drove the built page in Chromium, and ran six of its scripts on real folders, twice each. I tried
odd lines in "Leave out", left-out files in folders that move, swap or become files, one folder
inside the other, dates with no time at a day's edges and in far zones, Undo and reloads around a
change of the list, a tick in another tab, and full storage. With up to 30,000 files a side, the
slowest thing took 9 s: reloading a checklist that deletes 30,000 folders. I also followed 96,000
more generated checklists among left-out files on the model disk, and all left the final tree. I had
no disk that ignores capitals.

Below, a file is its path and size. Both sides also have `k 1`, and dates are 2026-11-01 10:00Z
unless they're given. "Later" is a month after that.

### Bugs

**1. A name with an accent can be left out on just one side, and is then deleted from the other.**

- *Input:* Laptop has `Résumés/cv.pdf 11` (later), with each é as e and U+0301, as Macs often store
  it. Shared drive has `Résumés/cv.pdf 10`, with each é as U+00E9. Type `Résumés`, with U+00E9, into
  "Leave out". Shared drive wins everything.
- *Right answer:* one file is left out on each side, and there are no steps. The name is the same,
  capitals included, and nothing on the screen or the keyboard tells the two apart. The list
  "applies to both sides", and no step may delete, replace or copy what it names.
- *What it did:* "Left out: 0 files on Laptop, and 1 file on Shared drive". Laptop's file is "only
  here", and the one step deletes it, though it's the only copy of the newer version. It's in "What
  you give up", and its folder is flagged as differing "only in capitals". A merge instead renames
  it to `cv (Laptop).pdf`, and copies that into the drive's left-out folder. With two identical
  files the script deleted Laptop's too, where an empty list only renames the folder.

**2. The warning about dates with no time can say the opposite of what happens.** This one is small.

- *Input:* both sides have `n 1 2026-11-01 08:00`, in place of `k`. Laptop also has
  `plan.txt 12 2026-12-01`, and Shared drive has `plan.txt 12 2026-12-01 09:30`. Laptop wins everything.
- *Right answer:* no steps, since README.md says "Two versions with one size and day then count as
  identical, and neither is copied". If they're meant to differ here, the page mustn't say otherwise.
- *What it did:* it warns that "two versions with one size and day count as identical", above a
  step that copies Laptop's plan.txt over the drive's. Without the `n` lines, they're identical.

### For the owner to decide

README.md allows each of these, but they could hurt. I saw them all, and the worst come first.

1. **A left-out .git can be moved out of its place.** Both sides have `site/.git/HEAD 5`. Laptop has
   `site/public/index.html 10` and `site/public/a.css 20`, which the drive still has in site/. Leave
   out `.git`, and Laptop wins. The drive's repository ends up at site/public/.git, while Laptop's
   stays at site/.git. The steps say that they take it along, but Final tree doesn't. With an empty
   list, it stays where it is.
2. **It can also be left with another project's files, without a word.** Laptop has `x/a 10`,
   `x/.git/HEAD 5`, `y/c 30` and `y/.git/HEAD 6`, and the drive has x/ and y/ the other way round.
   Leave out `.git`, and Laptop wins. Only a and c move, so on the drive each ends up beside the
   other's repository. With an empty list, the folders are swapped whole.
3. **A merge can replace an unrelated file.** Laptop has `2026/invoice.pdf 1000` (later), and the
   drive has `2025/invoice.pdf 1000`. They're paired by name and size, so the one for 2025 is lost.
   It's in "What you give up".
4. **A ticked file that's renamed loses its tick.** Shared drive wins everything, except Laptop's lone
   `a.txt 10`. List Laptop again with that file as b.txt, and it's deleted, with no "changed" mark.
5. **Rough dates can hide an edit, or reverse a merge.** If one listing has no times, versions with
   one size and day are identical, with a warning. If neither has zones, 11:00 replaces 09:00 with
   no warning, even if they came from different zones.
6. **A choice doesn't always come back with its file,** as the ticket asks. Tick Laptop for
   `plan.bak 10`, which is paired with the drive's `plan.txt 10`. Let Shared drive win everything,
   leave out `*.bak`, and clear the exceptions. Empty the list, and the pair follows the drive.
7. **Left-out files still fill the browser's storage.** With 60,000 lines for node_modules, the page
   says that it couldn't save. A reload then brings back the previous listing and list under the new
   choices, with no warning.
8. **A left-out file can rename one of yours.** Laptop has a file `notes 10`, and the drive has
   `notes/a 20` and `notes/.DS_Store 5`. Leave out `.DS_Store`, and Laptop wins. Its file becomes
   "notes (Laptop)" on both sides.
9. **Some names can't be left out.** A Mac's `Icon` file, whose name ends in a carriage return, stops
   the comparison even with `Icon*` on the list. And `.git` followed by a no-break or an ideographic
   space matches nothing, and isn't marked.
10. **A fourth column between spaces becomes part of the path.** `a.txt ann 10` and `a.txt bob 10`
    give a step that renames "a.txt bob" to "a.txt ann".

## 2027-01-08, at 376f55b

I looked where the review above didn't: links, a script that fails partway, "List a folder", and
taking the checklist away. I drove the built page in Chromium, and ran its scripts on real folders.
No fault turned up in 1,263 pairs of folders that I made by editing, moving, swapping, nesting and
copying, and settled by random clicks. Each ended as Final tree counted, and lost only what it gave
up. Nor did one in printing and scrolling 1,500 steps, choosing in two tabs, a listing of 150,000
files, or the layouts of rclone, S3, stat, CSV and PowerShell, typed by hand. I had no disk that
ignores capitals, and gave "List a folder" its folders through DevTools, not the chooser.

Files are written as above, and listed by the page's Linux command unless another way is given.

### Bugs

**1. The script follows a link inside a folder that it copies or deletes, and changes files outside
the two folders.**

- *Input:* (a) Laptop has `media/photos/a.jpg 10` and `media/photos/b.jpg 20`. The drive's media/
  holds only `photos`, a link to an empty folder elsewhere. Laptop wins everything.
  (b) The drive has `old/n.txt 5`, and old/photos is a link to a folder elsewhere, with `a.jpg 10`,
  `b.jpg 20` and `.DS_Store 6`. List it with `find -L`, leave out `.DS_Store`, and Laptop wins.
- *Right answer:* the script names the link, and stops before it changes anything. README.md says
  "The script changes nothing outside the two folders". It does stop in (a) without b.jpg, and in
  (b) with an empty list.
- *What it did:* it printed "Done." both times. In (a) it wrote both files outside, and in (b) it
  deleted a.jpg and b.jpg outside. When old/photos led to the drive's own photos/, it deleted
  photos/a.jpg, which was identical on both sides and was in the Final tree. A link to a file, in a
  folder that's deleted, is also removed with no stop.

**2. A copy that's cut short leaves a stump, which the next merge copies over the only whole file.**

- *Input:* Laptop has `film.mov 3000000`, and the drive doesn't. Merge as on Laptop, and have the
  script's copy fail partway, as on a full drive. I used `trap '' XFSZ; ulimit -f 1000` in bash. A
  second run stops at "film.mov is in the way". So list both again, as README.md says, and run the
  new script. The merge is still chosen.
- *Right answer:* the whole film.mov survives. She chose to keep it, nobody edited it, and "No step
  overwrites a file that she chose to keep".
- *What it did:* cp reported its error, but 1,024,000 bytes stayed on the drive as film.mov, dated
  today, and nothing said to remove them. The merge took that for the newer version, and both sides
  ended with just the stump. It was in "What you give up", as an ordinary replacement. If the drive
  had an older film.mov, that's gone too.

**3. The script can delete a file that was saved after it was listed.** It takes an edit that keeps
the size, on the same day.

- *Input:* only the drive has `n.txt 10`, and Laptop wins everything. Either Laptop's listing is
  `k 1 2026-11-01`, or both are exact and n.txt is dated 2026-11-01 00:00:00Z. Date n.txt 17:00Z on
  that day, and run the script.
- *Right answer:* it stops. The drive's listing gave the time to the second, and README.md says
  "The script stops at a file whose size or date isn't as it was listed".
- *What it did:* it deleted n.txt, and printed "Done."

**4. "List a folder" gets a name with a backslash wrong.** This one and the next are small.

- *Input:* both sides have the same file named `a\b.txt`, as a zip from Windows can leave. Use
  "List a folder" for Laptop, and the Linux command for the drive. Laptop wins everything.
- *Right answer:* there are no differences.
- *What it did:* it listed `./a/b.txt`. The script moved the drive's file to a/b.txt, so two folders
  that were the same now differ. Also, a file dated 1970-01-01 00:00:00Z is listed as from 1601, and
  the script then stops at it.

**5. Checklist can freeze for a minute when a large folder's capitals have changed.**

- *Input:* for each N below 10,000, Laptop has `Фото/N/new` and the drive has `фото/N/old`, both
  with N + 5 bytes. Laptop wins everything. Open Checklist.
- *Right answer:* about a second, as with `Pictures` and `photos`, which also give 10,000 steps.
- *What it did:* it took 65 s, and 10 s with `Photos` and `photos`.

### For the owner to decide

README.md allows each of these, or is silent. I saw them all, and the worst come first.

1. **Rejecting a guess can turn a folder's rename into a deletion.** Laptop has
   `2026/invoice.pdf 1000` (later), and the drive has `2025/invoice.pdf 1000`. Tick Laptop for 2026/,
   and then press "They're different files". The drive's invoice is deleted, even once that one tick
   is taken back, and 2025/ says "You chose this here". With the tick on the file, it's left alone.
2. **A wrong guess by size and date isn't in "What you give up",** where README.md says to look.
   Laptop has `ann.txt 10`, and the drive has an unrelated `bob.txt 10`, as two files from one archive
   might be. A merge renames bob.txt to ann.txt, and copies neither. From then on, the page calls the
   two different files identical.
3. **A new top folder drops a folder's exception.** Laptop has `/l/p/k 1` and `/l/p/a 2`. The drive
   has those in /r/p/, with `notes/n 5` and `notes/m 6`. Laptop wins everything, except notes/. List
   both again with an `x 9` beside p/, and the one step deletes p/notes/. Checklist has no warning.
4. **"List a folder" silently omits names that aren't UTF-8.** Laptop has `café/a.txt 10` with its é
   in Latin-1, and the drive has it in UTF-8. Laptop's isn't listed, so if Laptop wins, the drive's
   is deleted.
5. **Listing an empty folder silently keeps the previous listing.** On a first visit, list your own
   folder for Laptop, and an empty one for the drive. The drive still has the example's 15 files,
   and the notice that they're an example has gone.
6. **A downloaded checklist forgets its ticks.** Tick two of a swap's three steps, and download it.
   All three are unticked, and doing the first again would write over the kept file at temp-1-a.
   The script does skip them.
7. **"p.m." isn't refused as "PM" is.** `1 2026-11-01 10:00 p.m. a` is a file named "p.m. a", from
   ten in the morning.
