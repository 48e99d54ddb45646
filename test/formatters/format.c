// Formats one moment with ICU by each pattern on standard input. Patterns and results end with U+001E.
#include <stdio.h>
#include <stdlib.h>
#include <unicode/udat.h>
#include <unicode/ustring.h>

int main(int argc, char **argv) {
  UErrorCode status = U_ZERO_ERROR;
  UChar zone[64], pattern[1024], result[1024];
  char *line = NULL, out[4096];
  size_t room = 0;
  double milliseconds = atof(argv[2]) * 1000 + atof(argv[3]) / 1e6;
  u_uastrcpy(zone, argv[1]);

  UDateFormat *format = udat_open(UDAT_SHORT, UDAT_SHORT, "en_US", zone, -1, NULL, 0, &status);
  for (ssize_t size; (size = getdelim(&line, &room, 0x1e, stdin)) > 0;) {
    u_strFromUTF8(pattern, 1024, NULL, line, size - 1, &status);
    udat_applyPattern(format, false, pattern, -1);
    udat_format(format, milliseconds, result, 1024, NULL, &status);
    u_strToUTF8(out, sizeof out, NULL, result, -1, &status);
    if (U_FAILURE(status)) return 1;
    printf("%s\x1e", out);
  }
}
