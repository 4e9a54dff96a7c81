# Notes

## Open questions
- **Does replacement carry along a chain?** The spec says "explicitly", so here it doesn't. If C replaces B, B replaces A and all three apply, the configuration is blocked until C names A too.
- **What if two deliveries overlap, and a third replaces both?** The third is staged, though neither of the two replaces the other.
- **Is a replaced delivery withdrawn everywhere?** Here it only gives way where its replacement applies, so that a fix for one market leaves the others alone.
- **Should one blocked configuration hold back the release?** The spec blocks "that configuration", so the others are staged, and the exit code is 1.
- **May a condition name a value that no configuration has?** It looks just like a typo, and `except market = JPN` would send a file to `JP`. So it's refused until the release team lists the value in unbuilt.csv.

## Rules that must always hold
1. A staged configuration has exactly one file in each slot that it needs, and no other file.
2. No vehicle gets a file whose condition it doesn't meet.
3. Overlapping deliveries block a configuration, unless one explicitly replaces the others.
4. Configurations share a folder exactly when their complete file sets are identical.
5. No configuration goes missing: each is either staged or reported as blocked, and only a gap or an overlap blocks it.
6. What's staged is what that run previewed, byte for byte, and the preview leaves out no difference from the last release.
7. A release appears whole or not at all, and never overwrites anything. A preview writes nothing.
