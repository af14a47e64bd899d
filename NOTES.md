# Notes

## Open questions
- **Should spare coins ever be banked?** The spec calls them precious, so none is. If a shop took in more coins than it gave out, they would pile up.
- **How are the rolls paid for?** Taken here to be charged to the bank account, so the deposit isn't reduced, and to be in the drawers by the next closing.
- **What about 10¢ and 20¢ coins?** They're left out, since shops round cash to 50¢.

## Rules that must always hold
1. Every coin and bill that I counted ends up in exactly one drawer or in the deposit.
2. In a swap, both drawers hand over the same amount, and only pieces that I counted in them.
3. A shortage stays recorded against its own drawer, whatever is swapped.
4. No coin goes to the bank, and no drawer gives up change that it needs tomorrow.
5. The order is in whole rolls: enough for tomorrow's change, and not a roll more.
6. What I've entered, and every day that I've closed, is still there when I come back.
