# Reviews

## 2027-01-08, at bab7ca0

I drove the built page in Chromium, and ran six of its scripts on real folders, twice each. I tried
odd lines in "Leave out", left-out files in folders that move, swap or become files, one folder
inside the other, dates with no time at a day's edges and in far zones, Undo and reloads around a
change of the list, a tick in another tab, and full storage. With up to 30,000 files a side, the
slowest thing took 9 s: reloading a checklist that deletes 30,000 folders. I also followed 96,000
more generated checklists among left-out files on the model disk, and all left the final tree. I had
no disk that ignores capitals.

Below, a file is its path and size. Both sides also have `k 1`, and dates are 2026-11-01 10:00Z
unless they're given. "Later" is a month after that.

### Bugs

**1. A name with an accent can be left out on just one side, and is then deleted from the other.**

- *Input:* Laptop has `Résumés/cv.pdf 11` (later), with each é as e and U+0301, as Macs often store
  it. Shared drive has `Résumés/cv.pdf 10`, with each é as U+00E9. Type `Résumés`, with U+00E9, into
  "Leave out". Shared drive wins everything.
- *Right answer:* one file is left out on each side, and there are no steps. The name is the same,
  capitals included, and nothing on the screen or the keyboard tells the two apart. The list
  "applies to both sides", and no step may delete, replace or copy what it names.
- *What it did:* "Left out: 0 files on Laptop, and 1 file on Shared drive". Laptop's file is "only
  here", and the one step deletes it, though it's the only copy of the newer version. It's in "What
  you give up", and its folder is flagged as differing "only in capitals". A merge instead renames
  it to `cv (Laptop).pdf`, and copies that into the drive's left-out folder. With two identical
  files the script deleted Laptop's too, where an empty list only renames the folder.

**2. The warning about dates with no time can say the opposite of what happens.** This one is small.

- *Input:* both sides have `n 1 2026-11-01 08:00`, in place of `k`. Laptop also has
  `plan.txt 12 2026-12-01`, and Shared drive has `plan.txt 12 2026-12-01 09:30`. Laptop wins everything.
- *Right answer:* no steps, since README.md says "Two versions with one size and day then count as
  identical, and neither is copied". If they're meant to differ here, the page mustn't say otherwise.
- *What it did:* it warns that "two versions with one size and day count as identical", above a
  step that copies Laptop's plan.txt over the drive's. Without the `n` lines, they're identical.

### For the owner to decide

README.md allows each of these, but they could hurt. I saw them all, and the worst come first.

1. **A left-out .git can be moved out of its place.** Both sides have `site/.git/HEAD 5`. Laptop has
   `site/public/index.html 10` and `site/public/a.css 20`, which the drive still has in site/. Leave
   out `.git`, and Laptop wins. The drive's repository ends up at site/public/.git, while Laptop's
   stays at site/.git. The steps say that they take it along, but Final tree doesn't. With an empty
   list, it stays where it is.
2. **It can also be left with another project's files, without a word.** Laptop has `x/a 10`,
   `x/.git/HEAD 5`, `y/c 30` and `y/.git/HEAD 6`, and the drive has x/ and y/ the other way round.
   Leave out `.git`, and Laptop wins. Only a and c move, so on the drive each ends up beside the
   other's repository. With an empty list, the folders are swapped whole.
3. **A merge can replace an unrelated file.** Laptop has `2026/invoice.pdf 1000` (later), and the
   drive has `2025/invoice.pdf 1000`. They're paired by name and size, so the one for 2025 is lost.
   It's in "What you give up".
4. **A ticked file that's renamed loses its tick.** Shared drive wins everything, except Laptop's lone
   `a.txt 10`. List Laptop again with that file as b.txt, and it's deleted, with no "changed" mark.
5. **Rough dates can hide an edit, or reverse a merge.** If one listing has no times, versions with
   one size and day are identical, with a warning. If neither has zones, 11:00 replaces 09:00 with
   no warning, even if they came from different zones.
6. **A choice doesn't always come back with its file,** as the ticket asks. Tick Laptop for
   `plan.bak 10`, which is paired with the drive's `plan.txt 10`. Let Shared drive win everything,
   leave out `*.bak`, and clear the exceptions. Empty the list, and the pair follows the drive.
7. **Left-out files still fill the browser's storage.** With 60,000 lines for node_modules, the page
   says that it couldn't save. A reload then brings back the previous listing and list under the new
   choices, with no warning.
8. **A left-out file can rename one of yours.** Laptop has a file `notes 10`, and the drive has
   `notes/a 20` and `notes/.DS_Store 5`. Leave out `.DS_Store`, and Laptop wins. Its file becomes
   "notes (Laptop)" on both sides.
9. **Some names can't be left out.** A Mac's `Icon` file, whose name ends in a carriage return, stops
   the comparison even with `Icon*` on the list. And `.git` followed by a no-break or an ideographic
   space matches nothing, and isn't marked.
10. **A fourth column between spaces becomes part of the path.** `a.txt ann 10` and `a.txt bob 10`
    give a step that renames "a.txt bob" to "a.txt ann".
