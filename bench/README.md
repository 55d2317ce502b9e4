# Speed

These times are for native builds. Run each command from the package's top folder.

## The demo

    stet build demo/main.stet -o tmp/demo && tmp/demo

A plain screen searches 32 MB of invented discussion for 500 phrases, and finds about 177,000
candidates, which is 0.55% of the positions. On four cores of a 2.1 GHz Xeon that takes 5 to 8 ms,
where searching for each phrase in turn takes about 700 ms on one.

## The plain screen's speed

    stet build bench/reading_day.stet -o tmp/day && tmp/day

That's five books, one of them in Russian, with 32 MB of comments each. For five readers it asks for
every comment's stretches and blacked-out text, and searches each discussion whole.

| On a 2.1 GHz Xeon | The whole day | `hidden`, for a comment | `blacked_out` | `search`, for 32 MB |
|-|-|-|-|-|
| With AVX-512 | 0.47 s | 90 ns | 110 ns | 2 ms |

With only AVX2 the day takes 1.5 s. Other processors run the same source, but haven't been tested
or timed.
A screen of 500 phrases takes 1 to 3 ms to build, and 0.4 MB in English or 0.9 MB in Russian.

bench/odd_inputs.stet times tiny texts and unusual books. A book is slower to screen if its phrases
have no good cues. These are rough times on one core, for 500 invented phrases:

| Book | ns a byte |
|-|-|
| Greek, Czech, Armenian or DNA | 1 to 10 |
| A script of three bytes a letter and few letters, such as Hindi, Thai, Georgian or kana | 8 to 35 |
| Russian, Greek or Armenian, if any phrase is a single byte, such as "Q" | 10 to 30 |
| A script of four bytes a letter, such as Adlam | 80 |

## The word screen's speed

    stet build bench/by_words.stet -o tmp/words && tmp/words

These are the middle times of three runs on the same Xeon, for 500 phrases and 32 MB of comments.
Building the screen takes about 0.5 ms, or 1.5 ms in Korean.

| Book | `search`, whole | `hidden`, one by one | `blacked_out`, one by one |
|-|-|-|-|
| English | 0.47 s | 0.49 s | 0.48 s |
| English, with a `*` after every word | 0.82 s | 0.83 s | 0.82 s |
| Russian | 0.32 s | 0.31 s | 0.32 s |
| Russian, with a `*` after every word | 0.53 s | 0.55 s | 0.55 s |
| Korean | 2.3 s | 2.4 s | 2.4 s |
| English, with 500 Korean phrases too | 0.48 s | 0.47 s | 0.48 s |

The time grows in step with the text. Each word costs more when many partial matches are open, as
when a long phrase and the text both repeat one word. These are for a book of three phrases:

| Text | 8 MB | 32 MB |
|-|-|-|
| One word, or one run of spaces | 0.03 s | 0.12 s |
| One run of dashes | 0.2 s | 1.0 s |
| One character, with millions of accents | 0.45 s | 2.3 s |
| A match at every word | 0.4 s | 1.4 s |
| Hindi | 0.26 s | 0.9 s |
| Japanese | 0.2 s | 1.0 s |
