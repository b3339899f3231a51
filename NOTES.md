# Notes

## Rules that must always hold
1. A photo's corrected time is its capture time plus its own camera's offset, and the offset is the slate's timecode minus the slate photo's capture time.
2. A photo is filed under a look only if its corrected time is in that look's window, counting the start but not the end, and the look fits every choice that counts for it. A photo that no choice covers gets the answer that it would get with no choices.
3. Every photo is either filed once or listed as unmatched, whatever the choices and over any number of calls. A copy is never taken for an original. Calls that overlap end as if one had followed the other, or one fails with `:busy`.
4. No folder or file name that the package builds contains a slash or is "..".
5. Filing never changes or removes an original, or anything that's already in the tree.
6. Sorted by name, the copies that a call saves in a look's folder are in order of corrected time, to the second, whichever cameras took them. That's for the years 0 to 9999.
7. One file that can't be looked up on a card, or can't be read at a copy's path, holds back no other photo, unless a slate or a choice names it.
8. A slate or a choice is never read through a link, and no copy is saved through a link in the tree.

## Other rules

### Photos
- The capture time is Exif's DateTimeOriginal, with its subsecond. A file in a format that isn't read is `:no_capture_time`.
- A photo is known by its camera's folder, its name and its bytes. So identical files from one camera whose names are the same, or differ only in case, are one photo on any disk. They share a copy, which takes its spelling from the first of them by path unless it's already there, and each is reported as filed there. Identical files from two cameras are two photos.
- A hidden file is treated like any other. Links, devices and hidden folders among the photos aren't opened, and are listed as unmatched. So is a file that can't be read, is over 4 GiB, or has a name that the card lists but can't look up. Such a name may be a folder's, and then that one line stands for all that's in it.

### Slates and the schedule
- A slate's own photo is treated like any other, so it's usually unmatched. A camera's offset also applies to photos that it took before its slate.
- A slate that's missing, can't be looked up, has no capture time, isn't in a camera's folder or is a camera's second fails the call before anything is written. So does one that's a link, is behind a link or a hidden folder, or spells its camera's folder in another case.
- Drop-frame timecode may have a semicolon before its frames, and is read like any other.

### Choices and questions
- A bad choice fails the call before anything is written. Its character or look has to be in the schedule, spelled just so. A photo that it names has to be one that would do as a slate's, and a run has to go forward on one camera. A photo or a camera that can't be looked up is refused as `:unreadable`.
- A choice may be for a camera that has no slate or no photos, but its folder has to be there. A link, a hidden folder or the tree isn't a camera.
- A choice for one photo covers the identical files that share its copy, and no others. A run covers every photo that its camera captured from the first's time to the last's, both included. So it also covers one with just the same time as an end, which the question may not have listed.
- The order of choices and their repeats don't matter. The report gives those that counted sorted, and once each. Of several bad choices, the first in that order is the one that's refused.
- Whatever the choices, a photo with no look being shot, no slate or no capture time keeps that reason. `:several_looks` lists just the looks that the choices leave.
- A question is a longest unbroken stretch of one camera's photos, by corrected time and then path, that are listed as `:several_looks` with the same looks, in any order. Any other photo with a corrected time breaks it, even one that's `:against_choices`, `:filed_elsewhere` or `:path_taken`. It lists each of several identical files. Questions are sorted by camera, then by time.

### Names
- Two looks' folders are named alike if they differ only in case, or in how an accent was typed.
- In a name, `_` replaces each of `/ \ : * ? " < > |`, a control character below the space, or a leading dot. Spaces around a name are dropped, and an empty one becomes `_`.
- The time in a copy's name drops any fraction of a second. One outside the years 0 to 9999 is named as the nearest second inside them.
- A very long name is shortened to 200 bytes of camera and name, and 40 of extension. If the whole is still over 255 bytes, the extension is cut further. The time and the fingerprint are never cut.

### The tree
- Copies are recognized by their names, with any time at the start or none. One that's in its look's folder counts as filed. One that's been moved to another folder is listed as `:filed_elsewhere`, but hidden folders aren't searched.
- A copy whose name changed case still counts as filed, unless that respelled its camera, since "A" and "a" can be two cameras. So on a disk that tells case apart, a photo is `:filed_elsewhere` if its copy's whole name is put in lower case, or if its look or its camera is respelled in another case.
- A folder or a link that has a copy's name in its look's folder is left alone, and the photo is `:path_taken`. So is the photo of a file there that can't be looked up.
- Any other name in the tree that can't be looked up is passed over if it's hidden, or is in a photo folder that's inside the tree.
- A link at or above the folder of any look in the schedule fails the call before anything is written, with an `io.Error` that has its path and the reason `:link`. The tree itself may be a link, and other links in it are left alone.
- A look whose folder can't be made, as when a name is too long for the disk or a file has it, fails the call at its first photo.
- The tree is created if it's missing. It may be inside the photo folder, and then nothing in it is taken for a photo. A file that's three folders down in it and named like a copy isn't listed, and any other is listed as `:in_tree`. The call fails if the tree is the photo folder itself, or has a slate's photo in it.
- The photo folder may be inside the tree, but the call fails if a look's folder would be in it.
- A call locks an empty file, `.continuity.lock`, which stays at the top of the tree. A disk that can't lock files fails the call.
