// A small records program. It reads papers from standard input, one to a line:
//
//     parcel|Home place|NE/4 Sec 12-15S-20W
//     well|Dreiling 1|SW SW NE 12-15S-20W
//
// and reports on them. It exits with 1 if any was flagged, and with 2 if it couldn't read them.
#include <stdio.h>
#include <stdlib.h>
#include <string.h>
#include "aliquot.h"

typedef struct {
  char *name;
  char *description;
} Paper;

typedef struct {
  Paper *items;
  size_t size;
} Papers;

static void give_up(const char *why) {
  fprintf(stderr, "leases: %s\n", why);
  exit(2);
}

static void keep(Papers *papers, const char *name, const char *description) {
  Paper paper = {.name = strdup(name), .description = strdup(description)};
  papers->items = realloc(papers->items, (papers->size + 1) * sizeof paper);
  if (!papers->items || !paper.name || !paper.description) give_up("out of memory");
  papers->items[papers->size++] = paper;
}

static void discard(Papers *papers) {
  for (size_t i = 0; i < papers->size; i++) {
    free(papers->items[i].name);
    free(papers->items[i].description);
  }
  free(papers->items);
}

static aliquot_Bytes bytes(const char *text) {
  return (aliquot_Bytes){(const uint8_t *)text, strlen(text)};
}

static void print_flag(const char *name, const char *description, aliquot_Flag flag) {
  aliquot_Str message = aliquot_Flag_message(&flag);
  int start = (int)flag.span.start, end = (int)flag.span.end;
  printf("FLAGGED %s: %.*s[%.*s]%s\n  %.*s\n", name, start, description, end - start, description + start,
         description + end, (int)message.size, message.data);
}

static void print_acres(aliquot_Acres acres) {
  aliquot_Text text = aliquot_Acres_text(&acres);
  printf("%.*s acres", (int)text.size, text.data);
  aliquot_drop_Text(&text);
}

static void print_land(const aliquot_Land *land) {
  print_acres(land->acres);
  if (land->wording.size > 0) printf(", %.*s", (int)land->wording.size, land->wording.data);
  putchar('\n');
}

// Only the parcels that aren't flagged are kept, so that their positions match the library's numbers.
static bool read_papers(aliquot_Holdings *holdings, Papers *parcels, Papers *wells) {
  bool is_clear = true;
  char *line = NULL;
  size_t capacity = 0;
  for (ssize_t size; (size = getline(&line, &capacity, stdin)) > 0;) {
    if (strlen(line) != (size_t)size) give_up("a line has a zero byte");
    if (line[size - 1] == '\n') line[--size] = 0;
    if (size > 0 && line[size - 1] == '\r') line[--size] = 0;
    if (size == 0) continue;

    char *description = line;
    char *kind = strsep(&description, "|"), *name = strsep(&description, "|");
    if (description && strcmp(kind, "well") == 0) {
      keep(wells, name, description);
    } else if (description && strcmp(kind, "parcel") == 0) {
      aliquot_IntOrFlag added = aliquot_Holdings_add(holdings, bytes(description));
      if (added.kind == aliquot_IntOrFlag_ok) {
        keep(parcels, name, description);
      } else {
        print_flag(name, description, added.failed);
        is_clear = false;
      }
    } else {
      give_up("each line has to be parcel|NAME|DESCRIPTION or well|NAME|DESCRIPTION");
    }
  }
  if (ferror(stdin)) give_up("can't read standard input");
  free(line);
  return is_clear;
}

static void report_parcels(const aliquot_Holdings *holdings, const Papers *parcels) {
  for (size_t i = 0; i < parcels->size; i++) {
    aliquot_LandOrNone land = aliquot_Holdings_parcel(holdings, (int64_t)i);
    printf("Parcel %s: ", parcels->items[i].name);
    print_land(&land.value);
    aliquot_drop_LandOrNone(&land);
  }

  aliquot_OverlapList overlaps = aliquot_Holdings_overlaps(holdings);
  for (size_t i = 0; i < overlaps.size; i++) {
    const aliquot_Overlap *overlap = &overlaps.data[i];
    printf("Overlap of %s and %s: ", parcels->items[overlap->first].name, parcels->items[overlap->second].name);
    print_land(&overlap->land);
  }
  aliquot_drop_OverlapList(&overlaps);

  aliquot_Land whole = aliquot_Holdings_whole(holdings);
  printf("Whole: ");
  print_land(&whole);
  aliquot_drop_Land(&whole);
}

static bool report_well(const aliquot_Holdings *holdings, const Papers *parcels, Paper well) {
  aliquot_WellSiteOrFlag found = aliquot_Holdings_locate_well(holdings, bytes(well.description));
  if (found.kind == aliquot_WellSiteOrFlag_failed) {
    print_flag(well.name, well.description, found.failed);
    return false;
  }

  aliquot_WellSite *site = &found.ok;
  printf("Well %s: %s", well.name, site->containing.size > 0 ? "in " : "in no one parcel");
  for (size_t i = 0; i < site->containing.size; i++) {
    printf("%s%s", i > 0 ? " and " : "", parcels->items[site->containing.data[i]].name);
  }
  for (size_t i = 0; i < site->partly.size; i++) printf(", partly in %s", parcels->items[site->partly.data[i]].name);
  if (site->acres_outside.numerator > 0) {
    printf(", ");
    print_acres(site->acres_outside);
    printf(" outside the holdings");
  }
  putchar('\n');
  aliquot_drop_WellSite(site);
  return true;
}

int main(void) {
  aliquot_Holdings holdings;
  aliquot_Holdings_new((aliquot_TownshipOrNone){.is_some = false}, &holdings);

  Papers parcels = {0}, wells = {0};
  bool is_clear = read_papers(&holdings, &parcels, &wells);
  report_parcels(&holdings, &parcels);
  for (size_t i = 0; i < wells.size; i++) is_clear &= report_well(&holdings, &parcels, wells.items[i]);

  discard(&parcels);
  discard(&wells);
  aliquot_drop_Holdings(&holdings);
  if (fflush(stdout) != 0 || ferror(stdout)) give_up("can't write the report");
  return is_clear ? 0 : 1;
}
