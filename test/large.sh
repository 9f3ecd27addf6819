#!/bin/sh
# Runs the built program on a scan that needs three levels of index, and on a large catalog.
set -eu

dossiers() { "$PROGRAM" museum "$@"; }

expect_equal() {
  [ "$1" = "$2" ] || { echo "expected '$2', but got '$1'"; exit 1; }
}

size=300000000
head -c $size /dev/urandom > scan
dossiers init
dossiers create vase
dossiers write vase 0 --file scan
dossiers read vase | cmp - scan
expect_equal "$(dossiers stat vase)" "size=$size index_levels=3 data_pages=73243 index_pages=290"

# The urn's page is at the end of the file, so the vase's pages can't just be cut off.
dossiers create urn
dossiers write urn 0 --text Duke
file_size=$(wc -c < museum)
dossiers shorten vase 1000
dossiers extend vase $size
dossiers write urn 1000000000001 --file scan
[ "$(wc -c < museum)" -le $((file_size + 32 * 4096)) ] || { echo "pages weren't reused"; exit 1; }

dossiers read urn 1000000000001 | cmp - scan
expect_equal "$(dossiers read vase 1000 | cksum)" "$(head -c $((size - 1000)) /dev/zero | cksum)"

{
  seq 20000 | awk '{ print "create item" $1; print "write item" $1 " 0 --text owner" $1 }'
  echo commit
} | dossiers session > acknowledged
expect_equal "$(cat acknowledged)" committed
expect_equal "$(dossiers read item12345)" owner12345
expect_equal "$(dossiers check | cut -d ' ' -f 1-2)" "ok dossiers=20002"

counts=$(dossiers check | cut -d ' ' -f 2-4)
chmod 600 museum
mkdir safe
expect_equal "$(dossiers backup --to safe/monday)" "copied $counts"
expect_equal "$("$PROGRAM" safe/monday check | cut -d ' ' -f 1-4,6)" "ok $counts free_pages=0"
expect_equal "$(ls -A safe) $(ls -l safe/monday | cut -c 1-10)" "monday -rw-------"

# These 4 MB are some of the urn's data and index pages.
dd if=/dev/zero of=museum bs=4096 seek=10000 count=1000 conv=notrunc 2> /dev/null
expect_equal "$(dossiers check 2>&1)" "dossiers: the dossier for urn is damaged"
dossiers delete urn
expect_equal "$(dossiers check | cut -d ' ' -f 1-4)" \
  "ok dossiers=20001 data_pages=20001 index_pages=0"
expect_equal "$(dossiers read item12345)" owner12345

dossiers --files safe restore urn --from monday
dossiers read urn 1000000000001 | cmp - scan
expect_equal "$(dossiers check | cut -d ' ' -f 1-4)" "ok $counts"

# The backup has no free pages, so any that a rename copied would make it grow.
mv safe/monday museum
file_size=$(wc -c < museum)
dossiers rename urn 2027.1
dossiers rename 2027.1 item12345 --replace
[ "$(wc -c < museum)" -le $((file_size + 32 * 4096)) ] || { echo "pages were copied"; exit 1; }
dossiers read item12345 1000000000001 | cmp - scan
expect_equal "$(dossiers check | cut -d ' ' -f 1-2)" "ok dossiers=20001"
