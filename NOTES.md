# Notes

## Open questions
- **What makes a part the same part in the next revision?** SPEC.md doesn't say, and text alone can't, since two silent shots of one street look alike. So writers give each part an id, and keep it wherever the part goes in its episode. A part that moves to another episode is new there.
- **What if a cast is changed, and then changed back?** "Changing its cast always" reopens a part, so it's open. The first take fits again, so an editor can accept it again without a reshoot. The same goes for setting and dialogue.
- **Whose cast is it, the scene's or the part's?** The part's. Otherwise merging two scenes would change the cast of both, and lose their work.
- **Is there more than one production?** One server holds one serial, and all of its crew can read all of its episodes.

## Rules that must always hold
1. An episode's current length always equals its finished eighths plus its open eighths.
2. Renumbering, moving, splitting or merging scenes never costs us finished work.
3. Changing a part's cast, setting or dialogue always reopens it.
4. Footage of a cut scene counts again if the scene returns unchanged.
5. Nothing is called finished unless an editor accepted footage of it as it's now written.
6. Every open part is listed under its location and under each of its actors, and no other part is.
7. Nobody's revision, report or review is lost because someone else sent theirs at the same time.
