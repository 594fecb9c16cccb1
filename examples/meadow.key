MAIN KEY
For complete specimens, with flowers if the species has any.

1a.       Habit: upright ............................. 2
1b.       Habit: creeping or twining ................. 10

2a (1).   Leaf shape: heart-shaped or lance-shaped ... 3
2b.       Leaf shape: deeply lobed or fern-like ...... 7

3a (2).   Leaf shape: heart-shaped ................... 4
3b.       Leaf shape: lance-shaped ................... 5

4a (3).   Petal length: less than 13.5 mm ............ Viola reichenbachiana
4b.       Petal length: at least 13.5 mm ............. Viola riviniana

5a (3).   Leaf arrangement: alternate ................ Ranunculus flammula
5b.       Leaf arrangement: opposite ................. 6

6a (5).   Petal length: less than 7 mm ............... Stellaria graminea
6b.       Petal length: at least 7 mm ................ Stellaria holostea

7a (2).   Flowers present ............................ 8
7b.       Flowers absent ............................. Pteridium aquilinum

8a (7).   Stem: hairy ................................ 9
8b.       Stem: hairless ............................. Ranunculus auricomus

9a (8).   Sepal posture: spreading ................... Ranunculus acris
9b.       Sepal posture: bent back ................... Ranunculus bulbosus

10a (1).  Petal colour: yellow ....................... 11
10b.      Petal colour: white, pink or violet ........ 12

11a (10). Leaf shape: lance-shaped ................... Ranunculus flammula
11b.      Leaf shape: deeply lobed ................... Ranunculus repens

12a (10). Leaves present ............................. Viola odorata
12b.      Leaves absent .............................. Cuscuta epithymum


KEY TO SPECIMENS WITHOUT FLOWERS

1a.       Habit: upright ............................. 2
1b.       Habit: creeping or twining ................. 9

2a (1).   Leaf shape: heart-shaped or lance-shaped ... 3
2b.       Leaf shape: deeply lobed or fern-like ...... 6

3a (2).   Leaf shape: heart-shaped ................... Viola reichenbachiana
                                                    or Viola riviniana
                                                    (differ in: petal length)
3b.       Leaf shape: lance-shaped ................... 4

4a (3).   Leaf arrangement: alternate ................ Ranunculus flammula
4b.       Leaf arrangement: opposite ................. 5

5a (4).   Height: more than 60 cm .................... Stellaria graminea
5b.       Height: at most 60 cm ...................... Stellaria graminea
                                                    or Stellaria holostea
                                                    (differ in: petal length)

6a (2).   Leaf shape: deeply lobed ................... 7
6b.       Leaf shape: fern-like ...................... Pteridium aquilinum

7a (6).   Stem: hairy ................................ 8
7b.       Stem: hairless ............................. Ranunculus auricomus

8a (7).   Seed surface: smooth ....................... Ranunculus acris
8b.       Seed surface: pitted ....................... Ranunculus bulbosus

9a (1).   Leaves present ............................. 10
9b.       Leaves absent .............................. Cuscuta epithymum

10a (9).  Leaf shape: heart-shaped ................... Viola odorata
10b.      Leaf shape: lance-shaped or deeply lobed ... 11

11a (10). Leaf shape: lance-shaped ................... Ranunculus flammula
11b.      Leaf shape: deeply lobed ................... Ranunculus repens
