# Notes

## Open questions
- **How far should the dial go?** The spec gives no end. It runs from 0 to 12 words here, and every
  model serves all of it, so nobody has to learn a text again to turn the dial up.
- **May a model hold the text that it was learned from?** It does here, as word numbers. That's what
  lets the trie stop at a context that occurs once, and it means that sharing a model shares the text.

## Rules that must always hold
1. Every count in the model is what I'd get by scanning the text myself.
2. The search finds a word if it's there, and never if it isn't, however lopsided the keys are. Bad
   keys don't make it crawl.
3. A model that I saved and loaded preaches the same sermon from the same seed.
4. Each word follows the longest context that the memory allows and the text continues, as often as
   it does in the text.
5. What's reported as quoted is in the text, and no quotation goes unreported.
6. Saving never costs me my text or leaves half a model, and a damaged model is refused.
