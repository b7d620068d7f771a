#include <stdio.h>
#include <stdlib.h>
#include <string.h>
#include "cocoa.h"

int main(void) {
  const char *text =
      "form melt, alpha\n"
      "freeze: melt -> alpha at 0.1 * (23 - T) * melt\n";
  cocoa_SchemeOrRefusal compiled = cocoa_Scheme_compile((cocoa_Bytes){(const uint8_t *)text, strlen(text)});
  if (compiled.kind == cocoa_SchemeOrRefusal_failed) {
    fprintf(stderr, "%.*s\n", (int)compiled.failed.message.size, compiled.failed.message.data);
    cocoa_drop_Refusal(&compiled.failed);
    return 1;
  }

  // The calls below allocate nothing, and work in this array.
  cocoa_Scheme *scheme = &compiled.ok;
  size_t size = cocoa_Scheme_work_size(scheme);
  cocoa_MutableF64Slice work = {malloc(size * sizeof(double)), size};
  if (!work.data) return 1;

  double amounts[] = {1, 0}, net[2], jacobian[4], by_T[2];
  cocoa_State state = {.temperature = 18, .amounts = {amounts, 2}};
  cocoa_NothingOrProblem call = cocoa_Scheme_net_rates(scheme, &state, work, (cocoa_MutableF64Slice){net, 2});
  if (call.kind != cocoa_NothingOrProblem_ok) return 1;
  printf("Net rates: melt %g, alpha %g\n", net[0], net[1]);

  call = cocoa_Scheme_derivatives(scheme, &state, work, (cocoa_MutableF64Slice){jacobian, 4},
                                  (cocoa_MutableF64Slice){by_T, 2});
  if (call.kind != cocoa_NothingOrProblem_ok) return 1;
  printf("Alpha's derivatives: %g by melt, %g by T\n", jacobian[1], by_T[1]);

  free(work.data);
  cocoa_drop_Scheme(scheme);
}
