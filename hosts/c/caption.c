// A small caller, which stands in for the graphics program.
//
//     caption PLACES WIDTH HEIGHT [short] < FEED
//
// README.md gives the formats of PLACES and FEED, and says what short does. The caller exits with 1
// at the first problem.
#include <errno.h>
#include <stdio.h>
#include <stdlib.h>
#include <string.h>

#include "captions.h"

enum { MAX_WORDS = 4 };

static void die(const char *what, const char *detail) {
  fprintf(stderr, "caption: %s: %s\n", what, detail);
  exit(1);
}

// The library's text has a size, and no zero byte after it.
static void refuse(captions_Text message) {
  fprintf(stderr, "caption: %.*s\n", (int)message.size, message.data);
  exit(1);
}

// Makes room for one more item in an array that has `count`, by doubling it at each power of two.
static void *grow(void *items, size_t count, size_t item_size) {
  if (count & (count - 1)) return items;
  items = realloc(items, (count ? 2 * count : 1) * item_size);
  if (!items) die("can't allocate", strerror(errno));
  return items;
}

// Reads the next line that has words, and returns how many it has, or 0 at the end of the file. The
// words last until the next call.
static int read_words(FILE *file, char *words[MAX_WORDS]) {
  static char *line;
  static size_t capacity;
  for (ssize_t size; (size = getline(&line, &capacity, file)) >= 0;) {
    // The rest of the line would be lost without a word.
    if (memchr(line, '\0', (size_t)size)) die("can't read", "a line has a zero byte");
    if (line[0] == '#') continue;
    int count = 0;
    for (char *word = strtok(line, " \t\r\n"); word; word = strtok(NULL, " \t\r\n")) {
      if (count == MAX_WORDS) die("too many words on a line", word);
      words[count++] = word;
    }
    if (count > 0) return count;
  }
  if (ferror(file)) die("can't read", strerror(errno));
  return 0;
}

static int64_t parse_number(const char *word) {
  char *end;
  errno = 0;
  long long number = strtoll(word, &end, 10);
  if (errno || end == word || *end) die("not a number", word);
  return number;
}

static captions_Intensity parse_intensity(const char *word) {
  static const char *const names[] = {"1", "2", "3", "4", "5-", "5+", "6-", "6+", "7"};
  for (captions_Intensity each = captions_Intensity_one; each <= captions_Intensity_seven; each++) {
    if (strcmp(word, names[each]) == 0) return each;
  }
  die("not an intensity", word);
  return 0;
}

static captions_Atlas load_atlas(const char *path, bool has_short_names) {
  FILE *file = fopen(path, "r");
  if (!file) die(path, strerror(errno));

  captions_Place *places = NULL;
  size_t count = 0;
  char *words[MAX_WORDS];
  for (int word_count; (word_count = read_words(file, words));) {
    if (word_count != 3) die("expected CODE PARENT NAME", words[0]);
    bool has_parent = strcmp(words[1], "-") != 0;
    char *name = strdup(words[2]);
    if (!name) die("can't allocate", strerror(errno));
    places = grow(places, count, sizeof *places);
    places[count++] = (captions_Place){
        .code = parse_number(words[0]),
        .parent = {.is_some = has_parent, .value = has_parent ? parse_number(words[1]) : 0},
        .name = {.data = name, .size = strlen(name)},
    };
  }
  fclose(file);

  // Without captions_TRY, a name that isn't UTF-8 would abort the program.
  captions_AtlasOrPlaceProblem made;
  captions_PlaceSlice all = {places, count};
  if (captions_TRY(NULL, made = has_short_names ? captions_Atlas_with_short_names(all) : captions_Atlas_new(all)) !=
      captions_RETURNED) {
    die("can't load the places, whose names have to be UTF-8", captions_stopped());
  }
  if (made.kind == captions_AtlasOrPlaceProblem_failed) refuse(captions_explain_place(&made.failed));

  // The atlas has its own copy of the names.
  for (size_t i = 0; i < count; i++) free((char *)places[i].name.data);
  free(places);
  return made.ok;
}

static void print_bulletin(const captions_Bulletin *bulletin, int number) {
  if (bulletin->pages.size == 0) printf("[bulletin %d, no pages]\n", number);
  for (size_t p = 0; p < bulletin->pages.size; p++) {
    printf("[bulletin %d, page %zu of %zu]\n", number, p + 1, bulletin->pages.size);
    captions_LineList lines = bulletin->pages.data[p].lines;
    for (size_t i = 0; i < lines.size; i++) {
      printf("%.*s\n", (int)lines.data[i].text.size, lines.data[i].text.data);
    }
  }
  if (fflush(stdout) != 0) die("can't write", strerror(errno));
}

int main(int argc, char **argv) {
  if (argc != 4 && argc != 5) die("usage", "caption PLACES WIDTH HEIGHT [short] < FEED");
  bool has_short_names = argc == 5;
  if (has_short_names && strcmp(argv[4], "short") != 0) die("only short can follow the height", argv[4]);
  captions_Screen screen = {.width = parse_number(argv[2]), .height = parse_number(argv[3])};
  captions_Atlas atlas = load_atlas(argv[1], has_short_names);

  // It's better to learn this now than during an earthquake.
  long long safe_width = captions_safe_width(&atlas);
  if (screen.width < safe_width) fprintf(stderr, "caption: warning: some towns need %lld cells\n", safe_width);

  captions_Report *reports = NULL;
  captions_Correction *corrections = NULL;
  size_t report_count = 0, correction_count = 0;
  captions_BulletinOrNone previous = {.is_some = false};
  captions_Limits limits = {0};
  int bulletin_count = 0;

  char *words[MAX_WORDS];
  for (int word_count; (word_count = read_words(stdin, words));) {
    bool is_correction = word_count == 3 && strcmp(words[0], "correct") == 0;
    bool is_withdrawal = word_count == 2 && strcmp(words[0], "withdraw") == 0;
    if (word_count == 4 && strcmp(words[0], "report") == 0) {
      reports = grow(reports, report_count, sizeof *reports);
      reports[report_count++] = (captions_Report){
          .id = parse_number(words[1]),
          .town = parse_number(words[2]),
          .intensity = parse_intensity(words[3]),
      };
    } else if (is_correction || is_withdrawal) {
      corrections = grow(corrections, correction_count, sizeof *corrections);
      corrections[correction_count++] = (captions_Correction){
          .report = parse_number(words[1]),
          .intensity = {.is_some = is_correction, .value = is_correction ? parse_intensity(words[2]) : 0},
      };
    } else if (word_count == 2 && strcmp(words[0], "lowest") == 0) {
      limits.lowest.is_some = strcmp(words[1], "-") != 0;
      if (limits.lowest.is_some) limits.lowest.value = parse_intensity(words[1]);
    } else if (word_count == 2 && strcmp(words[0], "pages") == 0) {
      limits.pages.is_some = strcmp(words[1], "-") != 0;
      if (limits.pages.is_some) limits.pages.value = parse_number(words[1]);
    } else if (word_count == 1 && strcmp(words[0], "air") == 0) {
      captions_BulletinOrProblem made =
          captions_compose(&atlas, (captions_ReportSlice){reports, report_count},
                           (captions_CorrectionSlice){corrections, correction_count}, &screen, previous, &limits);
      if (made.kind == captions_BulletinOrProblem_failed) refuse(captions_explain(&made.failed));
      print_bulletin(&made.ok, ++bulletin_count);
      if (previous.is_some) captions_drop_Bulletin(&previous.value);
      previous = (captions_BulletinOrNone){.is_some = true, .value = made.ok};
    } else {
      die("can't understand the line that starts with", words[0]);
    }
  }

  if (previous.is_some) captions_drop_Bulletin(&previous.value);
  captions_drop_Atlas(&atlas);
  free(reports);
  free(corrections);
  return 0;
}
