// Formats one moment by each pattern on standard input. Patterns and results end with U+001E.
package main

import (
	"io"
	"os"
	"strconv"
	"strings"
	"time"
)

func must[T any](value T, err error) T {
	if err != nil {
		panic(err)
	}
	return value
}

func main() {
	seconds := must(strconv.ParseInt(os.Args[2], 10, 64))
	nanoseconds := must(strconv.ParseInt(os.Args[3], 10, 64))
	moment := time.Unix(seconds, nanoseconds).In(must(time.LoadLocation(os.Args[1])))
	patterns := strings.Split(string(must(io.ReadAll(os.Stdin))), "\x1e")
	var out strings.Builder
	for _, pattern := range patterns[:len(patterns)-1] {
		out.WriteString(moment.Format(pattern) + "\x1e")
	}
	must(os.Stdout.WriteString(out.String()))
}
