// The C side of old_module.stet. It only converts between Stet's types and the old module's.
// files: legacy
// cc: -Ilegacy legacy/labeltpl.c
#include <stdlib.h>
#include "labeltpl.h"
#include "stet.h"

static const char unit_letters[] = {
    [Unit_dots] = 'd', [Unit_tenth_mm] = 'm', [Unit_hundredth_inch] = 'i'};
static const int align_letters[] = {[Align_left] = 'l', [Align_center] = 'c', [Align_right] = 'r'};
static const int kind_letters[] = {[Kind_text] = 'T', [Kind_code128] = 'C', [Kind_ean13] = 'E'};
static const int rotation_degrees[] = {
    [Rotation_east] = 0, [Rotation_south] = 90, [Rotation_west] = 180, [Rotation_north] = 270};

static struct lt_command to_old_command(const Command *c) {
  typedef struct lt_command Old;
  switch (c->kind) {
  case Command_label: return (Old){'L', .values = {c->label.dpi, c->label.width, c->label.height}};
  case Command_unit: return (Old){'U', .option = unit_letters[c->unit]};
  case Command_move: return (Old){'M', .values = {c->move.x, c->move.y}};
  case Command_jog: return (Old){'J', .values = {c->jog.along, c->jog.down}};
  case Command_new_line: return (Old){.op = 'N'};
  case Command_rotate: return (Old){'R', .values = {rotation_degrees[c->rotate]}};
  case Command_type_size: return (Old){'S', .values = {c->type_size}};
  case Command_align: return (Old){'A', .option = align_letters[c->align]};
  case Command_bar_width: return (Old){'W', .values = {c->bar_width}};
  case Command_bar_height: return (Old){'H', .values = {c->bar_height}};
  case Command_place:
    return (Old){kind_letters[c->place.kind_], .content = c->place.content.data,
                 .content_size = c->place.content.size};
  }
  abort();
}

static StetOutcome old_module_save(CommandList commands, StetOutcome ok(Bytes result)) {
  struct lt_command *old = stet_allocate(commands.size * sizeof *old);
  for (size_t i = 0; i < commands.size; i++) old[i] = to_old_command(&commands.data[i]);

  char *buffer;
  size_t size;
  FILE *file = open_memstream(&buffer, &size);
  if (!file) return stet_fail("out of memory");
  enum lt_status status = lt_save(file, old, commands.size);
  if (fclose(file) != 0) status = LT_WRITE_FAILED;
  Bytes saved = stet_bytes(buffer, status == LT_OK ? size : 0);
  free(buffer);

  if (status == LT_BAD_CONTENT) return fail_with_Unsavable((Unsavable){0});
  return status == LT_OK ? ok(saved) : stet_fail("out of memory");
}

// Returns the case that has this value in one of the tables above. If a value that's in none were
// taken for the nearest, the readers could seem to agree when they don't.
#define CASE_OF(table, value) case_of(table, sizeof table / sizeof *table, value)
static int case_of(const int *table, int size, int value) {
  for (int i = 0; i < size; i++)
    if (table[i] == value) return i;
  abort();
}

static FieldBox from_old_box(const struct lt_box *box) {
  return (FieldBox){
      .kind_ = CASE_OF(kind_letters, box->kind),
      .anchor = {.x = box->x, .y = box->y},
      .rotation = CASE_OF(rotation_degrees, box->rotation),
      .align = CASE_OF(align_letters, box->align),
      .height = box->height,
      .bar_width = box->bar_width,
      .content = stet_bytes(box->content, box->content_size),
      .line = box->line,
  };
}

static StetOutcome refuse(long line, Reason reason) {
  return fail_with_Mistake((Mistake){.line = line, .reason = reason});
}

static StetOutcome old_module_read(Bytes source, StetOutcome ok(Template result)) {
  struct lt_template old;
  long line;
  switch (lt_read(source.data, source.size, &old, &line)) {
  case LT_OK: break;
  case LT_UNKNOWN_COMMAND: return refuse(line, Reason_unknown_command);
  case LT_BAD_VALUE: return refuse(line, Reason_bad_value);
  case LT_BAD_CONTENT: return refuse(line, Reason_bad_content);
  case LT_NO_LABEL: return refuse(line, Reason_no_label);
  case LT_SECOND_LABEL: return refuse(line, Reason_second_label);
  case LT_OUT_OF_REACH: return refuse(line, Reason_out_of_reach);
  case LT_NO_MEMORY: return stet_fail("out of memory");
  case LT_WRITE_FAILED: abort();  // Reading writes nothing.
  }

  Template result = {.width = old.width, .height = old.height};
  for (size_t i = 0; i < old.box_count; i++) stet_push(&result.boxes, from_old_box(&old.boxes[i]));
  lt_free(&old);
  return ok(result);
}
