// Tests what a C program sees of the library.
#include <stdio.h>
#include <stdlib.h>
#include <string.h>
#include "aliquot.h"

#define EXPECT(condition) expect(condition, #condition, __LINE__)

enum { MILE = aliquot_cells_per_mile };

static const aliquot_TownshipOrNone no_home = {.is_some = false};

static void expect(bool is_true, const char *what, int line) {
  if (is_true) return;
  fprintf(stderr, "tests.c:%d: failed: %s\n", line, what);
  exit(1);
}

static aliquot_Bytes bytes(const char *text) {
  return (aliquot_Bytes){(const uint8_t *)text, strlen(text)};
}

static bool is_acres(aliquot_Acres acres, int64_t numerator, int64_t denominator) {
  return acres.numerator == numerator && acres.denominator == denominator;
}

static bool is_text(aliquot_Text text, const char *expected) {
  return text.size == strlen(expected) && memcmp(text.data, expected, text.size) == 0;
}

static void test_rectangle(void) {
  aliquot_TownshipOrNone home = {
    .is_some = true,
    .value = {.number = 15, .north_south = aliquot_Latitude_south, .range = 20, .east_west = aliquot_Longitude_west},
  };
  aliquot_LandOrFlag read = aliquot_read_land(bytes("the north half of the southwest quarter of section 12"), home);
  EXPECT(read.kind == aliquot_LandOrFlag_ok && read.ok.tracts.size == 1);

  aliquot_Tract tract = read.ok.tracts.data[0];
  EXPECT(tract.section.number == 12 && tract.section.township.is_some && tract.section.township.value.range == 20);
  EXPECT(tract.rect.west == 0 && tract.rect.east == MILE / 2);
  EXPECT(tract.rect.south == MILE / 4 && tract.rect.north == MILE / 2);
  EXPECT(is_acres(read.ok.acres, 80, 1));
  EXPECT(is_text(read.ok.wording, "T15S R20W Sec 12: N/2 SW/4"));
  aliquot_drop_Land(&read.ok);
}

static void test_fraction(void) {
  aliquot_LandOrFlag read = aliquot_read_land(bytes("NE/4 Sec 1 less NE NE NE NE"), no_home);
  EXPECT(read.kind == aliquot_LandOrFlag_ok && is_acres(read.ok.acres, 315, 2));
  aliquot_drop_Land(&read.ok);
}

static void test_lots(void) {
  aliquot_LandOrFlag read = aliquot_read_land(bytes("Lots 1, 2, S/2 NE/4, a/k/a NE/4, Sec 1-15S-20W"), no_home);
  EXPECT(read.kind == aliquot_LandOrFlag_ok && is_acres(read.ok.acres, 160, 1));
  EXPECT(is_text(read.ok.wording, "T15S R20W Sec 1: NE/4"));
  aliquot_drop_Land(&read.ok);
}

static void test_stated_acreage(void) {
  aliquot_LandOrFlag read = aliquot_read_land(bytes("NE/4 Sec 12, containing 156.32 acres, more or less"), no_home);
  EXPECT(read.kind == aliquot_LandOrFlag_ok && is_acres(read.ok.acres, 160, 1));
  EXPECT(is_text(read.ok.wording, "Sec 12: NE/4"));
  aliquot_drop_Land(&read.ok);

  read = aliquot_read_land(bytes("NE/4 Sec 12 containing 168.01 acres"), no_home);
  EXPECT(read.kind == aliquot_LandOrFlag_failed && read.failed.span.start == 23 && read.failed.span.end == 29);
}

static void test_flags(void) {
  aliquot_LandOrFlag read = aliquot_read_land(bytes("NE/4, of SW/4 Sec 12"), no_home);
  EXPECT(read.kind == aliquot_LandOrFlag_failed && read.failed.problem == aliquot_Problem_unclear_punctuation);
  EXPECT(read.failed.span.start == 4 && read.failed.span.end == 5);
  EXPECT(aliquot_Flag_message(&read.failed).size > 0);

  // Neither Latin-1 nor a null pointer to no bytes stops the program.
  read = aliquot_read_land(bytes("NE\xBC Sec 12"), no_home);
  EXPECT(read.kind == aliquot_LandOrFlag_failed && read.failed.span.start == 2);
  read = aliquot_read_land((aliquot_Bytes){NULL, 0}, no_home);
  EXPECT(read.kind == aliquot_LandOrFlag_failed && read.failed.problem == aliquot_Problem_incomplete);
}

static void test_holdings(void) {
  aliquot_Holdings holdings;
  aliquot_Holdings_new(no_home, &holdings);

  // The library keeps nothing of the caller's, so one buffer can be used again.
  char buffer[32] = "N/2 Sec 12";
  EXPECT(aliquot_Holdings_add(&holdings, bytes(buffer)).ok == 0);
  buffer[0] = 'E';
  EXPECT(aliquot_Holdings_add(&holdings, bytes(buffer)).ok == 1);
  EXPECT(aliquot_Holdings_add(&holdings, bytes("S/2")).kind == aliquot_IntOrFlag_failed);
  EXPECT(aliquot_Holdings_parcel_count(&holdings) == 2);
  EXPECT(!aliquot_Holdings_parcel(&holdings, 2).is_some && !aliquot_Holdings_parcel(&holdings, -1).is_some);

  aliquot_Land whole = aliquot_Holdings_whole(&holdings);
  aliquot_OverlapList overlaps = aliquot_Holdings_overlaps(&holdings);
  aliquot_WellSiteOrFlag well = aliquot_Holdings_locate_well(&holdings, bytes("NW NW Sec 12"));

  // Results outlive the holdings.
  aliquot_drop_Holdings(&holdings);
  EXPECT(is_acres(whole.acres, 480, 1) && is_text(whole.wording, "Sec 12: N/2, SE/4"));
  EXPECT(overlaps.size == 1 && overlaps.data[0].first == 0 && overlaps.data[0].second == 1);
  EXPECT(is_text(overlaps.data[0].land.wording, "Sec 12: NE/4"));
  EXPECT(well.kind == aliquot_WellSiteOrFlag_ok && well.ok.containing.size == 1 && well.ok.containing.data[0] == 0);

  aliquot_drop_Land(&whole);
  aliquot_drop_OverlapList(&overlaps);
  aliquot_drop_WellSite(&well.ok);
}

// A caller may store a reason by its number, so new ones come last.
static void test_reason_numbers(void) {
  EXPECT(aliquot_Problem_incomplete == 0 && aliquot_Problem_unclear_said == 21);
  static const struct { const char *text; int reason; } flagged[] = {
    {"Sec 11 Sec 12: NE/4", 17},
    {"N/2 and the SE/4 of the NE/4 Sec 12", 22},
    {"Sec 11, NE/4; SW/4 Sec 12", 24},
    {"Sec 12 less the NE/4 except the SW/4", 25},
    {"T15S R20W Sec 1: N/2; T16S R20W Sec 2: S/2; less NE NE, T15S R20W Sec 3: N/2", 26},
    {"NE/4 12-1N-20W, Harlan County, NE; NW/4 13-1N-20W", 27},
    {"Lot 5 of Secs 6 and 7", 28},
    {"Lots 4-1 Sec 1", 29},
    {"N/2 of Lots 1 and 2 Sec 7", 30},
    {"Lots 1 & 2 S2 NE4 Sec 1", 31},
    {"Lots 3 and 4 of the SW/4 Sec 5", 32},
    {"Lots 1, 2, S/2 NE/4, a/k/a N/2, Sec 1", 33},
    {"NE/4 Sec 1 less Lot 1 a/k/a NE NE", 34},
    {"NE/4 Sec 12 containing 151.99 acres", 35},
    {"NE/4 Sec 12, containing 160", 36},
    {"NE/4 Sec 11; all in Sec 12", 37},
    {"Sec 11, All; SW/4 Sec 12", 38},
    {"12-15S-20W: N/2 less NE NE Sec 12, 13-15S-20W: NE/4", 39},
    {"Secs 11 and 12\nN/2 less NE NE\nSec 12\nSW/4", 40},
  };

  aliquot_Holdings holdings;
  aliquot_Holdings_new(no_home, &holdings);
  EXPECT(aliquot_Holdings_add(&holdings, bytes("NE, NE, SW Sec 12")).kind == aliquot_IntOrFlag_ok);
  aliquot_WellSiteOrFlag well = aliquot_Holdings_locate_well(&holdings, bytes("NE, NE, SW Sec 12"));
  EXPECT(well.kind == aliquot_WellSiteOrFlag_failed && well.failed.problem == 23);

  for (size_t i = 0; i < sizeof flagged / sizeof flagged[0]; i++) {
    aliquot_IntOrFlag added = aliquot_Holdings_add(&holdings, bytes(flagged[i].text));
    EXPECT(added.kind == aliquot_IntOrFlag_failed && (int)added.failed.problem == flagged[i].reason);
    well = aliquot_Holdings_locate_well(&holdings, bytes(flagged[i].text));
    EXPECT(well.kind == aliquot_WellSiteOrFlag_failed && (int)well.failed.problem == flagged[i].reason);
  }

  aliquot_Land whole = aliquot_Holdings_whole(&holdings);
  EXPECT(aliquot_Holdings_parcel_count(&holdings) == 1 && is_text(whole.wording, "Sec 12: NE/4, SW/4"));
  aliquot_drop_Land(&whole);
  aliquot_drop_Holdings(&holdings);
}

// Inside aliquot_TRY, a call that would abort the program gives a status.
static void test_surviving_a_stop(void) {
  aliquot_TownshipOrNone bad_home = {.is_some = true, .value = {.number = 0, .range = 20}};
  aliquot_LandOrFlag read;
  EXPECT(aliquot_TRY(NULL, read = aliquot_read_land(bytes("NE/4 Sec 1"), bad_home)) != aliquot_RETURNED);
  EXPECT(aliquot_TRY(NULL, read = aliquot_read_land(bytes("NE/4 Sec 1"), no_home)) == aliquot_RETURNED);
  EXPECT(read.kind == aliquot_LandOrFlag_ok && is_acres(read.ok.acres, 160, 1));
  aliquot_drop_Land(&read.ok);
}

int main(void) {
  test_rectangle();
  test_fraction();
  test_lots();
  test_stated_acreage();
  test_flags();
  test_holdings();
  test_reason_numbers();
  test_surviving_a_stop();
}
