// Formats one moment by each pattern on standard input. Patterns and results end with U+001E.
import java.nio.charset.StandardCharsets;
import java.time.*;
import java.time.format.DateTimeFormatter;
import java.util.Locale;

public class Format {
  public static void main(String[] args) throws Exception {
    var moment = Instant.ofEpochSecond(Long.parseLong(args[1]), Long.parseLong(args[2])).atZone(ZoneId.of(args[0]));
    var patterns = new String(System.in.readAllBytes(), StandardCharsets.UTF_8).split("\u001e", -1);
    var out = new StringBuilder();
    for (int i = 0; i < patterns.length - 1; i++) {
      try {
        out.append(DateTimeFormatter.ofPattern(patterns[i], Locale.US).format(moment));
      } catch (RuntimeException e) {
        out.append(e);
      }
      out.append('\u001e');
    }
    System.out.write(out.toString().getBytes(StandardCharsets.UTF_8));
    System.out.flush();
  }
}
