// A small solver. It compiles a scheme, prints what the library found, and then tempers one unit of
// the scheme's first form. Run it as `temper examples/tempering.scheme`, followed by any settings
// for the scheme's parameters, such as `k=0.01`.
//
// To see how it calls the library, read temper/library.h. Its parts are headers, so that this is the
// only file to compile.
#include <stdio.h>
#include <stdlib.h>
#include "temper/library.h"
#include "temper/printing.h"
#include "temper/settings.h"

int main(int argc, char **argv) {
  if (argc < 2) {
    fprintf(stderr, "Usage: temper SCHEME [NAME=VALUE ...]\n");
    return 2;
  }

  cocoa_Scheme scheme = compile_file(argv[1]);
  cocoa_MutableF64Slice values = read_settings(&scheme, argc - 2, argv + 2);
  print_totals(&scheme);
  print_jacobian(&scheme);
  Run table = print_table(&scheme, (cocoa_F64Slice){values.data, values.size});
  bool is_complete = print_sensitivities(&scheme, values, table);
  drop_run(table);
  free(values.data);
  cocoa_drop_Scheme(&scheme);
  if (fflush(stdout) || ferror(stdout)) die("standard output");
  return is_complete ? 0 : 1;
}
