# Notes

## Open questions about the spec
- **Should a name in the tree that can't be looked up fail the call, if it isn't at a copy's path?** It does, since it could be a folder of copies, and rule 3 forbids filing their photos again. That's so even if the tree is on a card, where rule 11 would have the rest filed. The error gives its path. A hidden name is passed over, and so is one in a photo folder that's inside the tree.

## Rules that must always hold
1. A photo's corrected time is its capture time plus its own camera's offset, and the offset is the slate's timecode minus the slate photo's capture time.
2. A photo is filed under a look only if its corrected time is in that look's window, counting the start but not the end.
3. Every photo is either filed once or listed as unmatched.
4. No folder or file name that the package builds contains a slash or is "..".
5. Filing never changes or removes an original, or anything that's already in the tree.
6. A choice only narrows. No photo is filed outside its look's window, or against a choice that counts for it.
7. A photo that no choice covers gets the answer that it would get with no choices.
8. No choices, in one call or over several, give a photo a second copy.
9. Sorted by name, the copies that a call saves in a look's folder are in order of corrected time, to the second, whichever cameras took them.
10. The time in a copy's name plays no part in which look its photo is filed under.
11. One file that can't be looked up on a card, or can't be read at a copy's path, holds back no other photo, unless a slate or a choice names it.
12. A copy is never taken for an original, however calls overlap. Calls that overlap end as if one had followed the other, or one fails with `:busy`.
13. A slate or a choice is never read through a link, and no copy is saved through a link in the tree.

## Other rules
- Identical files from one camera whose names are the same, or differ only in case, are one photo, with or without a choice, and on any disk. A choice for one covers them all. They share a copy, which takes its spelling from the first of them by path unless it's already there, and each is reported as filed there. Identical files from two cameras are two photos.
- The report gives the choices that counted sorted, and once each. Of several bad choices, the first in that order is the one that's refused.
- Whatever the choices, a photo with no look being shot, no slate or no capture time keeps that reason. `:several_looks` lists just the looks that the choices leave.
- A choice may be for a camera that has no slate or no photos. A link, a hidden folder or the tree isn't a camera.
- A question is a longest unbroken stretch of one camera's photos, by corrected time and then path, that are listed as `:several_looks` with the same looks, in any order. Any other photo with a corrected time breaks it, even one that's `:filed_elsewhere` or `:path_taken`. It lists each of several identical files. Questions are sorted by camera, then by time.
- Each folder at the top of the photo folder is one camera, with one fixed offset. Drift isn't corrected.
- A photo is known by its camera's folder, its name and its bytes. If any of those changes by more than case, it's a new photo, and gets a copy of its own.
- A slate's own photo is treated like any other, so it's usually unmatched. A camera's offset also applies to photos that it took before its slate.
- A slate that's missing, has no capture time, isn't in a camera's folder or is a camera's second fails the call before anything is written. So does one that's a link, whatever is beside it or at its other end, one that's behind a link or a hidden folder, or one that spells its camera's folder in another case.
- Drop-frame timecode may have a semicolon before its frames, and is read like any other.
- A schedule is refused if a window ends before it starts, or if two different looks would share a folder, even just on a disk that ignores case.
- In a name, `_` replaces each of `/ \ : * ? " < > |`, a control character below the space, or a leading dot. Spaces around a name are dropped, and an empty one becomes `_`. A dot at the end, or a name such as CON, is kept. If a look's folder can't be made, as when a name is too long for the disk or a file has it, the call fails at that look's first photo.
- A copy is named for its corrected date and time, its camera, its original name and a fingerprint of its contents. A fraction of a second is dropped. The year has four digits, so a time outside the years 0 to 9999 is named as the nearest second inside them, and rule 9 can't hold among such photos.
- A very long name is shortened to 200 bytes of camera and name, and 40 of extension. If the whole is still over 255 bytes, the extension is cut further. The time and the fingerprint are never cut.
- Copies are recognized by those names, with any time at the start or none. One that's in its look's folder counts as filed, and keeps its name. One that's been moved to another folder is listed as `:filed_elsewhere`, but hidden folders such as the trash aren't searched.
- A copy whose name changed case still counts as filed, unless that respelled its camera, since "A" and "a" can be two cameras. So on a disk that tells case apart, if the whole name of camera A's copy is put in lower case, its photo is listed as `:filed_elsewhere`.
- If anything but an exact copy has such a name in the look's folder, such as a folder, a link or a copy that's been cut short or edited, it's left alone, and the photo is listed as `:path_taken`. So is the photo of a file there that can't be read or looked up, and the report doesn't say that it differs. The other photos are still filed.
- If an earlier call filed a photo under a look that it doesn't now match, it's listed as `:filed_elsewhere`, and that copy stays. So after mending a slate or the schedule, or changing or dropping a choice, remove those copies and call again. On a disk that tells case apart, that includes a look or a camera whose name only changed case.
- A hidden file is treated like any other. Links, devices and hidden folders among the photos aren't opened, and are listed as unmatched. So is a file that can't be read, is over 4 GiB, or has a name that the card lists but can't look up. But a folder whose names can't be listed fails the call, there or in the tree.
- A name that can't be looked up may be a folder's, and then that one line stands for all that's in it. A slate that names one fails the call, and a choice that does, as its photo or its camera, is refused as `:unreadable`.
- The tree is created if it's missing. It may be inside the photo folder, and then nothing in it is taken for a photo. A file that's three folders down in it and named like a copy isn't listed, and any other is listed as `:in_tree`. The call fails if the tree is the photo folder itself, or has a slate's photo in it.
- The photo folder may be inside the tree, but the call fails if a look's folder would be in it.
- A call locks an empty file, `.continuity.lock`, which stays at the top of the tree. Another call into that tree doesn't wait, but fails with `:busy`. A disk that can't lock files fails the call. On Node and Bun, a lock only keeps out calls in the same process.
