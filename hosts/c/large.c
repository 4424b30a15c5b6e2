// Runs far more land through the library than a family would hold, and prints how long it takes.
#include <stdio.h>
#include <stdlib.h>
#include <string.h>
#include <time.h>
#include "aliquot.h"

static const aliquot_TownshipOrNone no_home = {.is_some = false};
static const char *const quarters[] = {"SW ", "SE ", "NW ", "NE "};

static char text[1 << 23];
static size_t size;

#define APPEND(...) (size += (size_t)snprintf(text + size, sizeof text - size, __VA_ARGS__))

// Returns what has been appended, and starts again.
static aliquot_Bytes take_text(void) {
  aliquot_Bytes bytes = {(const uint8_t *)text, size};
  size = 0;
  return bytes;
}

static void finish(const char *what, bool is_right) {
  static clock_t started;
  printf("%s: %s, %.2f s\n", what, is_right ? "ok" : "FAILED", (double)(clock() - started) / CLOCKS_PER_SEC);
  if (!is_right) exit(1);
  started = clock();
}

static bool reads_as(int64_t numerator, int64_t denominator) {
  aliquot_LandOrFlag read = aliquot_read_land(take_text(), no_home);
  if (read.kind != aliquot_LandOrFlag_ok) return false;
  bool is_right = read.ok.acres.numerator * denominator == numerator * read.ok.acres.denominator;
  aliquot_drop_Land(&read.ok);
  return is_right;
}

// Names the square in column x and row y of a section that's been quartered `depth` times.
static void append_square(int x, int y, int depth) {
  for (int bit = 0; bit < depth; bit++) APPEND("%s", quarters[(x >> bit & 1) + 2 * (y >> bit & 1)]);
}

static void test_state(void) {
  for (int township = 1; township <= 35; township++) {
    for (int range = 1; range <= 68; range++) {
      for (int section = 1; section <= 36; section++) APPEND("N/2 %d-%dS-%dW less NE NE; ", section, township, range);
    }
  }
  finish("85,680 sections, each with an exception", reads_as(85680 * 280, 1));
}

static void test_lots(void) {
  for (int township = 1; township <= 35; township++) {
    for (int range = 1; range <= 68; range++) {
      APPEND("T%dS R%dW Secs 1, 2, 3, 4, 5: Lots 1-4 (N/2 N/2), S/2 N/2, a/k/a N/2; ", township, range);
      APPEND("Sec 6: All less Lots 1-7; Secs 7, 18, 19, 30, 31: Lots 1 through 4 of the W/2\n");
    }
  }
  finish("every lot of 2,380 townships", reads_as(2380 * (5 * 320 + 360 + 5 * 160), 1));

  APPEND("Sec 6: Lots 1");
  for (int i = 0; i < 100000; i++) APPEND(", 2-4");
  for (int i = 0; i < 100000; i++) APPEND(" aka N/2 N/2");
  finish("300,000 lot numbers, restated 100,000 times", reads_as(160, 1));
}

static void test_stated_acreage(void) {
  int total = 0;
  for (int township = 1; township <= 35; township++) {
    for (int range = 1; range <= 68; range++) {
      for (int section = 1; section <= 36; section++) {
        total += 320;
        APPEND("N/2 %d-%dS-%dW containing %d acres, ", section, township, range, total);
      }
    }
  }
  APPEND("less NE 1-1S-1W");
  finish("85,680 sections in one clause, each with the acreage so far", reads_as(total - 160, 1));

  APPEND("NE/4 Sec 1 containing 167.");
  for (int i = 0; i < 4000000; i++) APPEND("9");
  APPEND(" acres");
  finish("a figure with 4,000,000 decimals", reads_as(160, 1));
}

static void test_checkerboard(void) {
  APPEND("Sec 1: All less NE NE NE NE NE NE");
  for (int at = 0; at < 64 * 64 - 1; at++) {
    if ((at % 64 + at / 64) % 2 != 0) continue;
    APPEND(", ");
    append_square(at % 64, at / 64, 6);
  }
  finish("2,048 exceptions from one section", reads_as(320, 1));
}

static void test_specks(void) {
  APPEND("Sec 1: ");
  for (int i = 0; i < 2000; i++) {
    append_square(i * 7919 % 65536, i * 104729 % 65536, 16);
    APPEND("; ");
  }
  finish("2,000 of the smallest tracts in one section", reads_as(2000 * 5, 1 << 25));
}

static void test_parcels(void) {
  aliquot_Holdings holdings;
  aliquot_Holdings_new(no_home, &holdings);
  bool is_right = true;
  for (int i = 0; i < 5040; i++) {
    APPEND("%s/2 %d-%dS-20W", i % 2 ? "N" : "E", i / 2 % 36 + 1, i / 72 + 1);
    is_right &= aliquot_Holdings_add(&holdings, take_text()).kind == aliquot_IntOrFlag_ok;
  }

  aliquot_Land whole = aliquot_Holdings_whole(&holdings);
  aliquot_OverlapList overlaps = aliquot_Holdings_overlaps(&holdings);
  finish("5,040 parcels and their overlaps", is_right && whole.acres.numerator == 2520 * 480 && overlaps.size == 2520);

  for (int i = 0; i < 1000; i++) {
    APPEND("NE NE NE %d-%dS-20W", i % 36 + 1, i / 36 + 1);
    aliquot_WellSiteOrFlag well = aliquot_Holdings_locate_well(&holdings, take_text());
    is_right &= well.kind == aliquot_WellSiteOrFlag_ok && well.ok.containing.size == 2;
    if (well.kind == aliquot_WellSiteOrFlag_ok) aliquot_drop_WellSite(&well.ok);
  }
  finish("1,000 wells among them", is_right);

  aliquot_drop_Land(&whole);
  aliquot_drop_OverlapList(&overlaps);
  aliquot_drop_Holdings(&holdings);
}

static void test_long_chain(void) {
  for (int i = 0; i < 400000; i++) APPEND("NE/4 of ");
  APPEND("Sec 1");
  aliquot_LandOrFlag read = aliquot_read_land(take_text(), no_home);
  finish("a chain of 400,000 quarters", read.kind == aliquot_LandOrFlag_failed && read.failed.problem == aliquot_Problem_too_small);
}

int main(void) {
  test_state();
  test_lots();
  test_stated_acreage();
  test_checkerboard();
  test_specks();
  test_parcels();
  test_long_chain();
}
