// Formats one moment with ICU by each pattern on standard input. Patterns and results end with U+001E.
#include <stdio.h>
#include <stdlib.h>
#include <unicode/udat.h>
#include <unicode/ustring.h>

int main(int argc, char **argv) {
  UErrorCode status = U_ZERO_ERROR;
  UChar zone[64], pattern[1024], result[1024];
  char *line = NULL, out[4096];
  size_t room = 0;
  double milliseconds = atof(argv[2]) * 1000 + atof(argv[3]) / 1e6;
  u_uastrcpy(zone, argv[1]);

  UDateFormat *format = udat_open(UDAT_SHORT, UDAT_SHORT, "en_US", zone, -1, NULL, 0, &status);
  for (ssize_t size; (size = getdelim(&line, &room, 0x1e, stdin)) > 0;) {
    int32_t length;
    u_strFromUTF8(pattern, 1024, &length, line, size - 1, &status);
    udat_applyPattern(format, false, pattern, length);
    length = udat_format(format, milliseconds, result, 1024, NULL, &status);
    u_strToUTF8(out, sizeof out, &length, result, length, &status);
    if (U_FAILURE(status)) return 1;
    fwrite(out, 1, length, stdout);
    putchar(0x1e);
  }
}
