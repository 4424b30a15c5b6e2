// Has the library rewrite every set of a section's sixteen forties, and reads each wording back
// without the library. A set has one bit for each forty, in rows from the southwest corner.
#include <stdio.h>
#include <string.h>
#include "aliquot.h"

static const char *const quarters[] = {"SW", "SE", "NW", "NE"};

// Returns the forties of "All" or "N/2 SW/4". Each direction, from the last, halves what's left.
static unsigned read_name(const char *name) {
  int west = 0, south = 0, east = 4, north = 4;
  for (size_t at = strlen(name); at-- > 0;) {
    if (name[at] == 'N') south = (south + north) / 2;
    if (name[at] == 'S') north = (south + north) / 2;
    if (name[at] == 'E') west = (west + east) / 2;
    if (name[at] == 'W') east = (west + east) / 2;
  }

  unsigned forties = 0;
  for (int y = south; y < north; y++) {
    for (int x = west; x < east; x++) forties |= 1u << (4 * y + x);
  }
  return forties;
}

static unsigned read_list(char *names) {
  unsigned forties = 0;
  while (names) forties |= read_name(strsep(&names, ","));
  return forties;
}

static unsigned read_clauses(char *clauses) {
  unsigned forties = 0;
  while (clauses) {
    char *grants = strsep(&clauses, ";");
    char *exceptions = strstr(grants, " less ");
    if (exceptions) *exceptions++ = '\0';
    forties |= read_list(grants) & ~read_list(exceptions);
  }
  return forties;
}

static bool is_rewritten(unsigned forties) {
  static const char heading[] = "Sec 12: ";
  char text[512];
  int size = sprintf(text, "%s", heading), acres = 0;
  for (int at = 0; at < 16; at++) {
    if (!(forties >> at & 1)) continue;
    int x = at % 4, y = at / 4;
    size += sprintf(text + size, "%s%s of %s", acres ? ", " : "", quarters[x % 2 + y % 2 * 2], quarters[x / 2 + y / 2 * 2]);
    acres += 40;
  }

  aliquot_Bytes description = {(const uint8_t *)text, (size_t)size};
  aliquot_LandOrFlag read = aliquot_read_land(description, (aliquot_TownshipOrNone){.is_some = false});
  if (read.kind != aliquot_LandOrFlag_ok) return false;

  bool has_acres = read.ok.acres.numerator == acres && read.ok.acres.denominator == 1;
  snprintf(text, sizeof text, "%.*s", (int)read.ok.wording.size, read.ok.wording.data);
  aliquot_drop_Land(&read.ok);
  return has_acres && strncmp(text, heading, strlen(heading)) == 0 && read_clauses(text + strlen(heading)) == forties;
}

int main(void) {
  for (unsigned forties = 1; forties <= 0xffff; forties++) {
    if (is_rewritten(forties)) continue;
    fprintf(stderr, "forties.c: failed for the set %04x\n", forties);
    return 1;
  }
}
