THE COPYING ROOM (seed 3)

You keep the library of a small abbey. Damp, mice and fire are taking it, and no
book here will last two centuries. Keep its words alive until the year 1300.
You might begin with: read A, then copy A1, then next.

Each scribe does one job in a decade. Add "by Odo" to choose who does it.
  copy A1           Make a new book from parchment. It inherits A1's mistakes.
  copy A            The same, from the best of A's books on the shelf.
  compare A2 A1 A3  Correct A2 from one or more other books. They fill its gaps.
                    Where they differ, most books win, and a tie goes to A1.
  mend A1           Fill the holes in A1 by guesswork.
  lend A1 Fulda     Send it out of reach of damp, mice and fire, at some risk.
                    Fulda keeps it 20 years, and pays in parchment.
                    Iona keeps it 40, and sends a copy, over a cruel sea.
                    Toledo keeps it 100, in dry air where it ages slowly.
Then:
  next, next 3      Let one decade pass, or several.
  auto, auto 3      The same, with orders from a steward who never compares.
  tend A C          Have spare scribes check these works and lend old books.
                    Or: tend all, tend none.
  wait              Let decades pass until a tended work needs you.
  read A1, read A   Read a book, or all of a work's books side by side.
  tree A            See which book was copied from which.
  shelf, help, quit
Steady scribes copy best. Hasty ones skip words, but use a third less parchment.
Learned ones swap words, but miss nothing when they compare. Use wears a book.

=== The year 800, with 11 leaves of parchment ===
A  Of Peace     5 leaves  A1 fresh
B  Of Wealth    4 leaves  B1 sound
C  Of Grace     5 leaves  C1 sound
D  Of Patience  4 leaves  D1 sound
E  Of Pride     4 leaves  E1 sound
Scribes: Odo (steady), Bede (hasty), Alcuin (learned)
810   Mice eat 4 words of E1.
810   Odo copies E1 onto 4 leaves. The new book is E2. Bede copies C1 onto 4
      leaves. The new book is C2. Alcuin copies B1 onto 4 leaves. The new book
      is B2.
820   Damp blots 4 words of B1.
820   Bede carries B1 to Fulda. It's due back in 840.
830   Damp blots 2 words of E1 and 1 word of C2.
830   Odo copies D1 onto 4 leaves. The new book is D2.
840   B1 is back from Fulda with 2 leaves of parchment. Anselm (learned) takes
      over Odo's desk.
840   Bede copies A1 onto 3 leaves. The new book is A2. Anselm carries B1 to
      Fulda. It's due back in 860.
850   Dunstan (steady) takes over Bede's desk. Eadfrith (hasty) takes over
      Alcuin's desk.
860   Damp blots 4 words of E1. Mice eat 9 words of A1. B1 is back from Fulda
      with 2 leaves of parchment.
860   Eadfrith carries A1 to Fulda. It's due back in 880.
870   Gerbert (learned) takes over Anselm's desk.
870   Dunstan copies B2 onto 4 leaves. The new book is B3.
880   Damp blots 2 words of D2. Mice eat 4 words of A2. A1 is back from Fulda
      with 2 leaves of parchment.
880   Dunstan copies C1 onto 5 leaves. The new book is C3. Eadfrith copies E2
      onto 3 leaves. The new book is E3. Gerbert carries A1 to Fulda. It's due
      back in 900.
890   Damp blots 3 words of E2 and 3 words of B2. Mice eat 7 words of D2.
890   Dunstan copies D1 onto 4 leaves. The new book is D3.
900   FIRE breaks out in the library! Damp blots 2 words of B1, 2 words of C1, 1
      word of E1 and 1 word of A2. Mice eat 4 words of D2. Flames char 4 words
      of B1, 9 words of B2 and 10 words of A2. A1 is back from Fulda with 2
      leaves of parchment. B1 falls to pieces. D1 burns. C3 burns. D3 burns.
      Hugo (hasty) takes over Eadfrith's desk.
900   Dunstan copies A1 onto 5 leaves. The new book is A3. Hugo carries A2 to
      Fulda. It's due back in 920.
910   Damp blots 1 word of C2. Mice eat 9 words of C1. C1 falls to pieces. E1
      falls to pieces. Ivo (steady) takes over Dunstan's desk.
920   Damp blots 1 word of A1. Mice eat 3 words of B2. A2 is back from Fulda
      with 2 leaves of parchment. Lupus (learned) takes over Gerbert's desk.
920   Ivo copies C2 onto 5 leaves. The new book is C4. Hugo carries A1 to Fulda.
      It's due back in 940.
930   Damp blots 1 word of E2 and 1 word of B2. A1 falls to pieces.
930   Ivo copies D2 onto 4 leaves. The new book is D4. Hugo carries A2 to Fulda.
      It's due back in 950.
950   B2 falls to pieces. A2 is back from Fulda with 2 leaves of parchment.
      Notker (learned) takes over Lupus's desk.
950   Ivo copies B3 onto 4 leaves. The new book is B4. Hugo carries A2 to Fulda.
      It's due back in 970.
960   Mice eat 3 words of C2. Orderic (hasty) takes over Hugo's desk.
970   Damp blots 4 words of C2 and 2 words of D2. Mice eat 3 words of D2. A2 is
      back from Fulda with 2 leaves of parchment. Rabanus (learned) takes over
      Ivo's desk.
970   Orderic copies E3 onto 3 leaves. The new book is E4. Notker carries A2 to
      Fulda. It's due back in 990.
980   Damp blots 3 words of C2, 2 words of E3 and 2 words of A3. C2 falls to
      pieces. A2 falls to pieces.
980   Orderic copies A3 onto 3 leaves. The new book is A4. Notker carries B4 to
      Fulda. It's due back in 1000.
990   Mice eat 7 words of B3 and 5 words of E3. E2 falls to pieces. D2 falls to
      pieces.
990   Orderic copies C4 onto 4 leaves. The new book is C5.
1000  Damp blots 2 words of D4. B4 is back from Fulda with 2 leaves of
      parchment.
1000  Orderic copies D4 onto 3 leaves. The new book is D5. Notker carries A3 to
      Fulda. It's due back in 1020.
1010  Damp blots 1 word of C4. Sedulius (hasty) takes over Notker's desk.
      Theodulf (learned) takes over Rabanus's desk. Ultan (learned) takes over
      Orderic's desk.
1020  Damp blots 2 words of C4 and 2 words of D4. Mice eat 3 words of B3, 6
      words of E3 and 3 words of D4. A3 is back from Fulda with 2 leaves of
      parchment.
1020  Sedulius copies B4 onto 3 leaves. The new book is B5. Theodulf carries A3
      to Fulda. It's due back in 1040.
1030  Damp blots 3 words of E3.
1040  Damp blots 1 word of E3. B3 falls to pieces. E3 falls to pieces. A3 is
      back from Fulda with 2 leaves of parchment.
1040  Sedulius copies E4 onto 3 leaves. The new book is E5. Theodulf carries A3
      to Fulda. It's due back in 1060.
1050  Damp blots 1 word of D4 and 1 word of E4. Walafrid (hasty) takes over
      Sedulius's desk.
1050  Walafrid copies A4 onto 3 leaves. The new book is A5.
1060  Damp blots 3 words of D4. A3 is back from Fulda with 2 leaves of
      parchment. Wulfstan (hasty) takes over Theodulf's desk.
1060  Walafrid copies C5 onto 4 leaves. The new book is C6. Wulfstan carries A3
      to Fulda. It's due back in 1080.
1070  FIRE breaks out in the library! Flames char 8 words of C4, 4 words of B4,
      2 words of C5 and 5 words of B5. A3 falls to pieces. C4 falls to pieces.
      D5 burns. E5 burns. C6 burns. Aldred (learned) takes over Ultan's desk.
1070  Walafrid copies D4 onto 3 leaves. The new book is D6. Wulfstan copies E4
      onto 3 leaves. The new book is E6. Aldred carries A5 to Fulda. It's due
      back in 1090.
1080  Damp blots 1 word of A4. Mice eat 6 words of D4. D4 falls to pieces.
1080  Walafrid copies C5 onto 4 leaves. The new book is C7.
1090  Damp blots 2 words of B4. Mice eat 3 words of B5. A5 is back from Fulda
      with 2 leaves of parchment.
1090  Walafrid copies B4 onto 3 leaves. The new book is B6. Wulfstan carries A4
      to Fulda. It's due back in 1110.
1100  Damp blots 1 word of B4, 1 word of E4, 1 word of C5, 1 word of B5 and 2
      words of E6. B4 falls to pieces. Cuthbert (learned) takes over Walafrid's
      desk. Fulbert (hasty) takes over Wulfstan's desk.
1110  Damp blots 3 words of C5. E4 falls to pieces. A4 is back from Fulda with 2
      leaves of parchment.
1110  Fulbert carries A4 to Fulda. It's due back in 1130.
1120  Damp blots 1 word of C5 and 1 word of C7.
1120  Fulbert copies A5 onto 3 leaves. The new book is A6.
1130  Damp blots 2 words of B5, 2 words of D6 and 2 words of E6. Mice eat 5
      words of A5 and 2 words of C7. A4 is back from Fulda with 2 leaves of
      parchment. C5 falls to pieces. Guibert (steady) takes over Aldred's desk.
1130  Guibert copies E6 onto 4 leaves. The new book is E7. Fulbert carries A4 to
      Fulda. It's due back in 1150.
1140  FIRE breaks out in the library! Flames char 7 words of E7. B5 falls to
      pieces. E6 burns. Jocelin (steady) takes over Cuthbert's desk.
1140  Jocelin copies C7 onto 5 leaves. The new book is C8. Guibert copies D6
      onto 4 leaves. The new book is D7.
1150  Mice eat 1 word of C7. A4 falls to pieces.
1150  Fulbert carries A5 to Fulda. It's due back in 1170.
1160  Lanfranc (hasty) takes over Fulbert's desk.
1160  Jocelin copies B6 onto 4 leaves. The new book is B7.
1170  Mice eat 3 words of A6 and 2 words of E7. A5 is back from Fulda with 2
      leaves of parchment.
1170  Jocelin copies E7 onto 4 leaves. The new book is E8. Lanfranc carries A5
      to Fulda. It's due back in 1190.
1180  Damp blots 1 word of A6. Mice eat 2 words of A6 and 1 word of C8. A5 falls
      to pieces. Maurus (hasty) takes over Guibert's desk.
1180  Jocelin copies A6 onto 5 leaves. The new book is A7. Lanfranc carries B7
      to Fulda. It's due back in 1200.
1190  Damp blots 2 words of C8. Osbern (steady) takes over Jocelin's desk.
1200  Damp blots 4 words of D6, 1 word of A6, 1 word of C8 and 1 word of E8. B7
      is back from Fulda with 2 leaves of parchment.
1200  Osbern copies C7 onto 5 leaves. The new book is C9. Lanfranc copies D7
      onto 3 leaves. The new book is D8. Maurus carries A6 to Fulda. It's due
      back in 1220.
1210  Damp blots 1 word of C7 and 1 word of B7. Odo (learned) takes over
      Maurus's desk.
1220  A6 vanishes on the way home. Bede (steady) takes over Osbern's desk.
      Alcuin (learned) takes over Lanfranc's desk.
1220  Bede copies B6 onto 4 leaves. The new book is B8. Alcuin carries B7 to
      Fulda. It's due back in 1240.
1230  Damp blots 1 word of C7, 1 word of B6 and 1 word of E7. C7 falls to
      pieces.
1240  Damp blots 3 words of E8 and 2 words of B8. B7 is back from Fulda with 2
      leaves of parchment.
1240  Bede copies E7 onto 4 leaves. The new book is E9. Alcuin carries B7 to
      Fulda. It's due back in 1260.
1250  Damp blots 1 word of B6, 2 words of E7 and 2 words of E9. Anselm (steady)
      takes over Bede's desk.
1250  Anselm copies A7 onto 5 leaves. The new book is A8.
1260  Damp blots 2 words of E7 and 1 word of E9. Mice eat 4 words of C8. D6
      falls to pieces. B6 falls to pieces. E7 falls to pieces. B7 is back from
      Fulda with 2 leaves of parchment.
1260  Alcuin carries A8 to Fulda. It's due back in 1280.
1270  Damp blots 2 words of C8 and 2 words of B7. Dunstan (hasty) takes over
      Odo's desk.
1270  Anselm copies D7 onto 4 leaves. The new book is D9.
1280  Damp blots 1 word of C8 and 1 word of D7. A8 is back from Fulda with 2
      leaves of parchment. Eadfrith (steady) takes over Alcuin's desk.
1280  Anselm copies C9 onto 5 leaves. The new book is C10. Dunstan carries A8 to
      Fulda. It's due back in 1300.
1290  FIRE breaks out in the library! Damp blots 1 word of C8 and 1 word of D7.
      Flames char 1 word of D7. C8 falls to pieces. D7 falls to pieces. D8
      burns.
1300  Damp blots 1 word of E8. A8 is back from Fulda with 2 leaves of parchment.
      Gerbert (hasty) takes over Anselm's desk.

=== The year 1300: what has come down to us ===
A changed word is marked *so*, a hole ___, and a skipped passage [...].

--- A  Of Peace ---
THE ORIGINAL                           │ THE BEST SURVIVING BOOK, A7
It is a fair tower that has no cat,    │ *Is* is a *foul* tower that has no
and a good bride that has no peace.    │ cat, and a good bride that has no
                                       │ *cat*
He who will not carry the cart shall   │ He who will ___ ___ ___ ___ ___ ___
never praise the cart.                 │ ___ ___ ___
A wise lord is worth more than a wise  │ A ___ ___ is worth more than a *good*
goat, but not in the snow.             │ goat, but not ___ ___ ___

* "It" → "Is": misread by Orderic when writing A4, 980.
* "fair" → "foul": misread by Jocelin when writing A7, 1180.
* "peace." → "cat": guessed by Orderic when writing A4, 980.
* "not carry the cart shall never": lost to mice in A1, 860.
* "praise the cart.": lost to mice in A6, 1170.
* "wise lord": lost to mice in A6, 1180.
* "wise" → "good": guessed by Jocelin when writing A7, 1180.
* "in the snow.": lost to mice in A1, 860.

A1 the author's book; crumbled in 930
├─A2 by Bede, 840; crumbled in 980
└─A3 by Dunstan, 900; crumbled in 1070
  └─A4 by Orderic, 980; crumbled in 1150
    └─A5 by Walafrid, 1050; crumbled in 1180
      └─A6 by Fulbert, 1120; vanished in 1220
        └─A7 by Jocelin, 1180; SURVIVES
          │  26 of 44 words are true: the best
          └─A8 by Anselm, 1250; SURVIVES
               26 of 44 words are true

--- B  Of Wealth ---
THE ORIGINAL                           │ THE BEST SURVIVING BOOK, B8
What the master will sell by day, the  │ *That* the master will sell by *what*
fox will praise by night.              │ the *ox* ___ praise by night.
When the cat is in the barn, the fool  │ When the cat is in [...] the *wall.*
is in the well.                        │
Do not bless your cup before the       │ Do ___ bless *our* *cap* before ___
winter, nor your cart after the        │ winter, nor your ___ ___ ___ ___
winter.                                │

* "What" → "That": misread by Walafrid when writing B6, 1090.
* "day," → "what": guessed by Walafrid when writing B6, 1090.
* "fox" → "ox": misread by Alcuin when writing B2, 810.
* "will": lost to damp in B8, 1240.
* "the barn, the fool is in": skipped by Walafrid when writing B6, 1090.
* "well." → "wall.": misread by Alcuin when writing B2, 810.
* "not": lost to damp in B8, 1240.
* "your" → "our": misread by Ivo when writing B4, 950.
* "cup" → "cap": misread by Dunstan when writing B3, 870.
* "the": lost to damp in B4, 1090.
* "cart after the winter.": lost to fire in B4, 1070.

B1 the author's book; crumbled in 900
└─B2 by Alcuin, 810; crumbled in 950
  └─B3 by Dunstan, 870; crumbled in 1040
    └─B4 by Ivo, 950; crumbled in 1100
      ├─B5 by Sedulius, 1020; crumbled in 1140
      └─B6 by Walafrid, 1090; crumbled in 1260
        ├─B7 by Jocelin, 1160; SURVIVES
        │    19 of 40 words are true
        └─B8 by Bede, 1220; SURVIVES
             21 of 40 words are true: the best

--- C  Of Grace ---
THE ORIGINAL                           │ THE BEST SURVIVING BOOK, C9
First mend the hen, then mend the      │ First mend [...] ___ ___ ___ last of
cart, and last of all mend the fool.   │ all mend the *fowl.*
If you would have grace, seek your     │ If you would [...] have *grace* seek
cake; if you would have love, seek     │ your bear.
your bear.                             │
They that mend in grace shall sell in  │ They that *sell* in grace *that*
sorrow, and they that sell shall rest. │ *spell* [...] ___ ___

* "the hen, then mend": skipped by Walafrid when writing C7, 1080.
* "the": lost to mice in C7, 1150.
* "cart, and": lost to mice in C7, 1130.
* "fool." → "fowl.": misread by Walafrid when writing C7, 1080.
* "have grace, seek your cake; if you would": skipped by Walafrid when writing
  C7, 1080.
* "love," → "grace": guessed by Ivo when writing C4, 920.
* "mend" → "sell": guessed by Osbern when writing C9, 1200.
* "shall" → "that": guessed by Ivo when writing C4, 920.
* "sell" → "spell": misread by Osbern when writing C9, 1200.
* "in sorrow, and they that sell": skipped by Walafrid when writing C7, 1080.
* "shall rest.": lost to fire in C5, 1070.

C1 the author's book; crumbled in 910
├─C2 by Bede, 810; crumbled in 980
│ └─C4 by Ivo, 920; crumbled in 1070
│   └─C5 by Orderic, 990; crumbled in 1130
│     ├─C6 by Walafrid, 1060; burned in 1070
│     └─C7 by Walafrid, 1080; crumbled in 1230
│       ├─C8 by Jocelin, 1140; crumbled in 1290
│       └─C9 by Osbern, 1200; SURVIVES
│         │  18 of 46 words are true: the best
│         └─C10 by Anselm, 1280; SURVIVES
│              17 of 46 words are true
└─C3 by Dunstan, 880; burned in 900

--- D  Of Patience ---
THE ORIGINAL                           │ THE BEST SURVIVING BOOK, D9
Trust the friend with the loaf, and    │ Trust the ___ ___ ___ loaf, ___
trust the crow with the barn.          │ *truss* ___ ___ ___ ___ ___
Give the friend your cart, but never   │ ___ ___ friend your cart, but never
give the goose your book.              │ give ___ ___ ___ ___
Even the poor dog must keep a candle,  │ ___ the ___ ___ ___ ___ ___ ___ ___
and even the thief must praise it.     │ ___ the *poor* ___ praise it.

* "friend with the": lost to mice in D2, 890.
* "and": lost to damp in D2, 880.
* "trust" → "truss": misread by Ivo when writing D4, 930.
* "the crow": lost to damp in D4, 1060.
* "with the": lost to damp in D4, 1000.
* "barn.": lost to damp in D4, 1060.
* "Give the": lost to damp in D6, 1130.
* "the goose your book.": lost to mice in D2, 890.
* "Even": lost to damp in D4, 1020.
* "poor": lost to mice in D4, 1020.
* "dog": lost to damp in D4, 1020.
* "must": lost to mice in D4, 1020.
* "keep a candle, and": lost to mice in D2, 900.
* "even": lost to mice in D4, 1020.
* "thief" → "poor": guessed by Ivo when writing D4, 930.
* "must": lost to damp in D4, 1050.

D1 the author's book; burned in 900
├─D2 by Odo, 830; crumbled in 990
│ └─D4 by Ivo, 930; crumbled in 1080
│   ├─D5 by Orderic, 1000; burned in 1070
│   └─D6 by Walafrid, 1070; crumbled in 1260
│     └─D7 by Guibert, 1140; crumbled in 1290
│       ├─D8 by Lanfranc, 1200; burned in 1290
│       └─D9 by Anselm, 1270; SURVIVES
│            13 of 40 words are true: the best
└─D3 by Dunstan, 890; burned in 900

--- E  Of Pride ---
THE ORIGINAL                           │ THE BEST SURVIVING BOOK, E9
No pride without truth, and no truth   │ ___ pride without truth, *pride*
without a wise plough.                 │ *without* truth ___ a wise plough.
One candle for the thief, one candle   │ One ___ ___ ___ thief, ___ candle for
for the bee, and one for the wind.     │ the bee, *or* one for the wind.
Better a bold sword in the river than  │ Better ___ ___ sword ___ ___ ___ ___
a poor sword in the well.              │ ___ ___ ___ ___ ___ ___

* "No": lost to damp in E6, 1100.
* "and" → "pride": guessed by Bede when writing E9, 1240.
* "no" → "without": guessed by Wulfstan when writing E6, 1070.
* "without": lost to damp in E9, 1260.
* "candle": lost to damp in E9, 1250.
* "for the": lost to mice in E7, 1170.
* "one": lost to damp in E9, 1250.
* "for": guessed rightly by Guibert when writing E7, 1130.
* "and" → "or": misread by Orderic when writing E4, 970.
* "a": lost to damp in E6, 1100.
* "bold": lost to damp in E6, 1130.
* "in the river": lost to mice in E1, 810.
* "than a poor sword in the well.": lost to fire in E7, 1140.

E1 the author's book; crumbled in 910
└─E2 by Odo, 810; crumbled in 990
  └─E3 by Eadfrith, 880; crumbled in 1040
    └─E4 by Orderic, 970; crumbled in 1110
      ├─E5 by Sedulius, 1040; burned in 1070
      └─E6 by Wulfstan, 1070; burned in 1140
        └─E7 by Guibert, 1130; crumbled in 1260
          ├─E8 by Jocelin, 1170; SURVIVES
          │    17 of 40 words are true
          └─E9 by Bede, 1240; SURVIVES
               19 of 40 words are true: the best

Works surviving: 5 of 5. True words: 97 of 210 (46%).
Much wisdom is handed down, and some of it is the authors'.
