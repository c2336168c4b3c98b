# Notes

## Open questions
SPEC.md is a brief, so these were decided here. The owner may want otherwise.

- **What is an instruction record?** One line of text in a small assembly language, with functions,
  branches, objects and fields.
- **What if no variable holds the wrapper any more,** as when a function returns a handle and
  forgets its wrapper? No `keep` can help then, so there is a second keep-alive instruction, `pin`,
  which keeps an object until the program ends.
- **Is a use after the program's own `close` a confirmed failure?** No. The collector didn't cause
  it and no keep-alive would mend it, so it's an error in the program.

## Rules that must always hold
1. A problem is called confirmed only when a recorded run uses a closed resource.
2. A wrapper that's still reachable, even only through another live object, is never cleaned up.
3. With the proposed keep-alive instructions added, every confirmed failure's replay passes.
4. If a collection at any moment could make one of my inputs use a closed resource, I'm told.
5. The replay that's given for a failure shows that failure, with one collection.
6. A longer program, or one with more failures, doesn't take more reruns.
