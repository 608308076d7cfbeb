# Notes
## Rules that must always hold
1. If I put the values that I'm shown into the template that I'm shown, I get the message exactly.
2. If several statements are equally good candidates, I see them all.
3. Every line that I give it appears once, in its original order, even if it matches nothing.
4. The index never hides a statement whose template fits the message.
5. The location and the conditions that I'm shown are those of that statement.
6. The application is only read. None of it is run or changed, and I'm told of any file that couldn't be read.
